// What becomes of unsaved changes when someone leaves a long form or a dialog.
import test_tabs { BrowserTab, css }
import server/scenarios
import ./account { signed_in }
import ./claims { add_claim }
import ./controls { pick }
import ./experts { add_expert }
import ./main { play }
import ./sample { editor_with_sample }
import ./sources { add_study }
import ./unlisted { add_whitlock }

with scenarios, test_tabs

table Kind       | dialog_fields: Int {
  screen         | 0
  request_dialog | 1
  finding_dialog | 2
  source_dialog  | 4
}

// Each form, with the clicks that lead to it from the first screen.
table Form         | kind: Kind      | clicks: Str {
  new_claim        | :screen         | "Check a claim"
  edit_claim       | :screen         | "Naps help. > Edit"
  tracing          | :screen         | "Later starts raise grades. > Trace them"
  new_expert       | :screen         | "Experts > Add an expert"
  edit_expert      | :screen         | "Experts > Miriam Adler > Edit"
  request          | :request_dialog | "Naps help. > Request an introduction to Ingrid Solheim"
  finding          | :finding_dialog | "Naps help. > Record a finding"
  new_source       | :source_dialog  | "Sources > Add a source"
  edit_source      | :source_dialog  | "Sources > Forty Meadows field count > Edit"
  from_new_expert  | :source_dialog  | "Experts > Add an expert > {record}"
  from_edit_expert | :source_dialog  | "Experts > Miriam Adler > Edit > {record}"
  from_tracing     | :source_dialog  | "Later starts raise grades. > Trace them > {record}"
}

const record = "Record a source that isn't listed"
const dialogs = Form.all.filter(form => form.kind is not :screen)
const long_forms = Form.all.filter(form => form.kind is :screen | :source_dialog)

// Clicks its way there, so that Back stays within the page.
fn open_form(form: Form) -> BrowserTab {
  editor = editor_with_sample()
  _ = (add_claim(editor, "Naps help."), add_whitlock(editor))
  tab = editor.open_tab("/")
  for target in form.clicks.split_text(" > ") { tab.click(target) }
  tab
}

// The page could bring back typed text by itself, but not a choice.
fn make_a_choice(tab: BrowserTab, form: Form) {
  match form {
    :new_claim | :edit_claim => tab.type("Subject", "Farming")
    _ if form.kind is :screen => pick(tab, "Relies on", "Arctic Wristband Trial")
    else => pick(tab, css("dialog [role=combobox]"), "Arctic Wristband Trial")
  }
}

// Enters something in just one of the dialog's fields, counting from 0. It's false if there's none.
fn fill_in(tab: BrowserTab, field: Int) -> Bool {
  fields = [
    "input[autofocus]", "select", "[role=combobox]", "[value=corrected]", "textarea",
  ].filter(it => tab.count(css("dialog {it}")) > 0)
  selector = fields.get(field) else return false
  target = css("dialog {selector}")
  match selector {
    "select" => tab.type(target, "Organization")
    "[role=combobox]" => pick(tab, target, "Arctic Wristband Trial")
    "[value=corrected]" => tab.click(target)
    else => tab.type(target, "Keep this.")
  }

  true
}

test "Back doesn't throw away what has been chosen in a form" {
  set_time_limit(5m)
  form = long_forms[each(0..long_forms.size)]
  play(() => {
    tab = open_form(form)
    make_a_choice(tab, form)
    before = tab.screen()
    tab.back()  // A test's tab says no when it's asked whether to leave.
    expect tab.screen() == before
  })
}

test "an editor who follows a link by mistake keeps the sources they've picked" {
  play(() => {
    editor = signed_in("admin")
    (census, ada) = (add_study(editor, "Census"), add_expert(editor, "Ada", []))
    tab = editor.open_tab("/experts/{ada}/edit")
    pick(tab, "Relies on", "Census")
    tab.click("Sources")  // A test's tab says no when it's asked whether to leave.
    tab.click("Save")
    expect editor.send(Server.experts.details(ada)).relies_on.saved == [census]
  })
}

test "a click beside a dialog doesn't throw away its note" {
  set_time_limit(5m)
  form = dialogs[each(0..dialogs.size)]
  play(() => {
    tab = open_form(form)
    tab.type(css("dialog textarea"), "Keep this.")
    tab.point_at(css("dialog"), -10.0, -10.0)
    tab.pointer_down()
    tab.pointer_up()
    expect tab.screen().contains("Keep this.")
  })
}

test "no number of Escapes loses what's in any field of a dialog, until that's agreed to" {
  set_time_limit(5m)
  form = dialogs[each(0..dialogs.size)]
  play(() => {
    tab = open_form(form)
    (opener, blank) = (form.clicks.cut_last('>').1?.trim() else panic("no button"), tab.screen())
    var field = 0
    while fill_in(tab, field) {
      filled = tab.screen()
      for presses in [1, 3, 5] {
        for _ in 0..presses { tab.press("escape") }
        tab.click("Keep editing")
        expect tab.screen() == filled
      }

      tab.press("escape")
      tab.click("Discard")
      expect tab.count(css("dialog")) == 0
      tab.click(opener)
      expect tab.screen() == blank
      field += 1
    }

    expect field == form.kind.dialog_fields
    tab.press("escape")
    expect tab.count(css("dialog")) == 0
  })
}

test "Escape twice under Relies on asks before it closes a source's form" {
  play(() => {
    tab = editor_with_sample().open_tab("/sources")
    tab.click("Add a source")
    tab.type("Title or name", "Atlas")
    tab.type("Note (optional)", "Keep this.")
    tab.type("Relies on", "Arc")
    for _ in 0..2 { tab.press("escape") }
    expect tab.is_visible("Discard your changes?")
    tab.click("Keep editing")
    expect tab.value("Title or name") == "Atlas" and tab.value("Note (optional)") == "Keep this."
  })
}

test "Cancel discards any form without a question" {
  set_time_limit(5m)
  form = Form.all[each(0..Form.all.size)]
  play(() => {
    tab = open_form(form)
    if form.kind is :screen {
      make_a_choice(tab, form)
      tab.click("Cancel")
      expect not tab.is_visible("Cancel")
    } else {
      expect fill_in(tab, 0)
      tab.click(css("dialog button", text: "Cancel"))
    }

    expect tab.count(css("dialog")) == 0 and tab.browser_messages().is_empty()
  })
}
