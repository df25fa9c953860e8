// What becomes of unsaved changes when someone leaves a long form or a dialog.
import test_tabs { BrowserTab, css }
import server/scenarios
import ./claims { add_claim }
import ./controls { pick }
import ./main { play }
import ./sample { editor_with_sample }
import ./unlisted { add_whitlock }

// Clicks its way from the first screen, so that Back stays within the page.
fn open_form(clicks: Str) -> BrowserTab {
  editor = editor_with_sample()
  _ = (add_claim(editor, "Naps help."), add_whitlock(editor))
  tab = editor.open_tab("/")
  for target in clicks.split_text(" > ") { tab.click(target) }
  tab
}

test "Back doesn't throw away what has been chosen in a form" with scenarios, test_tabs {
  clicks = each(
    "Check a claim",
    "Naps help. > Edit",
    "Later starts raise grades. > Trace them",
    "Experts > Add an expert",
    "Experts > Miriam Adler > Edit",
    "Sources > Add a source",
    "Sources > Forty Meadows field count > Edit",
  )
  play(() => {
    tab = open_form(clicks)
    if tab.is_visible("Subject") {
      tab.type("Subject", "Farming")
    } else {
      pick(tab, "Relies on", "Arctic Wristband Trial")
    }

    before = tab.screen()
    tab.back()  // A test's tab says no when it's asked whether to leave.
    expect tab.screen() == before
  })
}

test "a click beside a dialog doesn't throw away its note" with scenarios, test_tabs {
  clicks = each(
    "Naps help. > Request an introduction to Ingrid Solheim",
    "Naps help. > Record a finding",
    "Sources > Add a source",
    "Sources > Forty Meadows field count > Edit",
  )
  play(() => {
    tab = open_form(clicks)
    tab.type(css("dialog textarea"), "Keep this.")
    tab.point_at(css("dialog"), -10.0, -10.0)
    tab.pointer_down()
    tab.pointer_up()
    expect tab.screen().contains("Keep this.")
  })
}

// Enters something in just one of the dialog's fields, counting from 0. It's false if there's none.
fn fill_in(tab: BrowserTab, field: Int) -> Bool {
  fields = [
    "input[autofocus]", "select", "[role=combobox]", "[value=corrected]", "textarea",
  ].filter(it => tab.count(css("dialog {it}")) > 0)
  selector = fields.get(field) else return false
  target = css("dialog {selector}")
  match selector {
    "select" => tab.type(target, "Organization")
    "[role=combobox]" => pick(tab, target, "Arctic Wristband Trial")
    "[value=corrected]" => tab.click(target)
    else => tab.type(target, "Keep this.")
  }

  true
}

const every_dialog: List<Text> = [
  "Naps help. > Request an introduction to Ingrid Solheim",
  "Naps help. > Record a finding",
  "Sources > Add a source",
  "Sources > Forty Meadows field count > Edit",
  "Experts > Add an expert > Record a source that isn't listed",
  "Experts > Miriam Adler > Edit > Record a source that isn't listed",
  "Later starts raise grades. > Trace them > Record a source that isn't listed",
]

test "no number of Escapes loses what's in any field of a dialog, until that's agreed to"
    with scenarios, test_tabs {
  set_time_limit(5m)
  clicks = every_dialog[each(0..every_dialog.size)]
  play(() => {
    tab = open_form(clicks)
    (opener, blank) = (clicks.cut_last('>').1?.trim() else panic("no button"), tab.screen())
    var field = 0
    while fill_in(tab, field) {
      filled = tab.screen()
      for presses in [1, 3, 5] {
        for _ in 0..presses { tab.press("escape") }
        tab.click("Keep editing")
        expect tab.screen() == filled
      }

      tab.press("escape")
      tab.click("Discard")
      expect tab.count(css("dialog")) == 0
      tab.click(opener)
      expect tab.screen() == blank
      field += 1
    }

    expect field
      == if opener == "Record a finding" {
        2
      } else if opener.starts_with("Request") {
        1
      } else {
        4
      }

    tab.press("escape")
    expect tab.count(css("dialog")) == 0
  })
}

test "Cancel discards any form without a question" with scenarios, test_tabs {
  set_time_limit(5m)
  screens: List<Text> = [
    "Check a claim",
    "Naps help. > Edit",
    "Later starts raise grades. > Trace them",
    "Experts > Add an expert",
    "Experts > Miriam Adler > Edit",
  ]

  all = every_dialog + screens
  clicks = all[each(0..all.size)]
  play(() => {
    tab = open_form(clicks)
    if every_dialog.has(clicks) {
      expect fill_in(tab, 0)
      tab.click(css("dialog button", text: "Cancel"))
    } else {
      if tab.is_visible("Subject") {
        tab.type("Subject", "Farming")
      } else {
        pick(tab, "Relies on", "Arctic Wristband Trial")
      }

      tab.click("Cancel")
      expect not tab.is_visible("Cancel")
    }

    expect tab.count(css("dialog")) == 0 and tab.browser_messages().is_empty()
  })
}
