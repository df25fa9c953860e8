// Helpers for working the page's controls, on any screen.
import test_tabs { BrowserTab, css }

// Chooses an option of a combobox.
pub fn pick(tab: BrowserTab, field: Str, option: Str) {
  tab.type(field, option)
  tab.click(css("[role=option]", text: option))
}

// The simulated browser gives a field's text as it was typed, and Chromium may not. Asking for a
// size moves the test there.
pub fn use_chromium(tab: BrowserTab) { _ = tab.bounding_box(css("main")) }
