import test_tabs { css }
import server/scenarios { TestClient, anonymous, stored_rows }
import ./account { joined, signed_in }
import ./controls { pick }
import ./experts { add_expert }
import ./main { play }
import ./sample { editor_with_sample, source_id }

with scenarios

pub fn add_study(editor: TestClient, name: Str, relies_on: List<Text> = []) -> Text {
  editor.send(Server.sources.add(SourceDetails {
    name,
    kind: :study,
    note: "",
    relies_on: Picks { added: relies_on },
  }))
}

pub fn change_source(editor: TestClient, id: Str, change: fn(edit SourceDetails)) {
  saved = editor.send(Server.sources.profile(id)).saved.source
  var changed = copy saved
  change(edit changed)
  _ = editor.send(Server.sources.update(id, Edit.of(saved, changed)))
}

pub fn set_links(editor: TestClient, id: Str, relies_on: List<Text>) {
  change_source(editor, id, it => it.relies_on.choose(relies_on))
}

test "the list of sources starts empty, and a visitor can't read it" with test_tabs {
  play(() => {
    expect joined("ann").open_tab("/sources").is_visible("No sources have been recorded yet.")
    expect anonymous().send(Server.sources.list()) fails e and e.kind is :signed_out
  })
}

test "an editor adds sources that rely on others" with test_tabs {
  play(() => {
    editor = signed_in("admin")
    census = add_study(editor, "Census")
    _ = add_study(editor, "Poll", [census, census])
    tab = editor.open_tab("/sources")
    tab.click("Add a source")
    tab.type("Title or name", "Atlas Trust")
    tab.type("Kind", "Organization")
    for name in ["Census", "Poll"] { pick(tab, "Relies on", name) }
    tab.click("Add source")
    expect tab.texts(css("[aria-label='What it relies on'] li")) == ["Census", "Poll"]

    tab.visit("/sources/{census}")
    expect tab.texts(css("[aria-label='What relies on it'] li")) == ["Poll", "Atlas Trust"]
    tab.visit("/sources")
    expect tab.texts(css("td")).join("|")
      == "Atlas Trust|Organization|2|0|Census|Study|0|2|Poll|Study|1|1"
  })
}

test "a source's name has 1 to 160 characters, however many bytes they take" with test_tabs {
  play(() => {
    tab = editor_with_sample().open_tab("/sources")
    tab.click("Add a source")
    for length in [0, 161] {
      tab.type("Title or name", "é".repeat(length))
      tab.click("Add source")
      expect tab.texts(css(".field-error")) == ["Enter a name of up to 160 characters."]
    }

    tab.type("Title or name", "é".repeat(160))
    tab.click("Add source")
    expect tab.texts(css("h1")) == ["é".repeat(160)]
  })
}

test "sources that an earlier build saved with no words in their names stay, and can be edited" {
  var db = State {}
  for name in ["???", "!!!", "\u{ad}"] {
    db.sources.insert(name, Source { name, kind: :study, note: "", relies_on: [] })
  }

  expect db.sources.find(it => it.name, "") is none
  edited = SourceDetails { ..find(db, "???"), note: "Untitled." }
  expect checked(db, "???", edited).note == "Untitled."
  expect checked(db, "???", SourceDetails { ..edited, name: "!!!" }) fails _
}

test "sources may form a loop, but can't rely on themselves or on one that's gone" {
  play(() => {
    editor = signed_in("admin")
    census = add_study(editor, "Census")
    set_links(editor, census, [add_study(editor, "Poll", [census])])
    expect set_links(editor, census, [census]) fails e and e.message.contains("rely on itself")
    expect set_links(editor, census, ["gone"]) fails e and e.message.contains("has been deleted")
  })
}

test "a source can only be deleted once nothing relies on it" with test_tabs {
  play(() => {
    editor = signed_in("admin")
    census = add_study(editor, "Census")
    seen = Seen.of(editor.send(Server.sources.profile(census)).saved)
    poll = add_study(editor, "Poll", [census])
    expect editor.send(Server.sources.delete(seen)) fails e
      and e.message.contains("still relied on")
    expect not editor.open_tab("/sources/{census}").is_visible("Delete")

    tab = editor.open_tab("/sources/{poll}")
    tab.click("Delete")
    tab.click("Delete source")
    expect tab.texts(css("td a")) == ["Census"]
  })
}

test "an editor's open form doesn't undo a link that another has just added" with test_tabs {
  play(() => {
    editor = signed_in("admin")
    (census, poll) = (add_study(editor, "Census"), add_study(editor, "Poll"))
    tab = editor.open_tab("/sources/{poll}")
    tab.click("Edit")
    tab.type("Title or name", "Exit poll")
    set_links(editor, poll, [census])
    tab.click("Save")
    expect editor.send(Server.sources.profile(poll)).saved.source.name == "Poll"
    tab.click("Save")
    saved = editor.send(Server.sources.profile(poll)).saved.source
    expect saved.name == "Exit poll" and saved.relies_on.saved == [census]
  })
}

test "a checker can read a source, but can't change it" with test_tabs {
  play(() => {
    (ann, census) = (joined("ann"), add_study(signed_in("admin"), "Census"))
    tab = ann.open_tab("/sources/{census}")
    expect tab.texts(css("h1")) == ["Census"] and not tab.is_visible("Edit")
    expect set_links(ann, census, []) fails e and e.kind is :forbidden
    expect add_study(ann, "Poll") fails e and e.kind is :forbidden
  })
}

test "a source lists the experts who reach it at any depth" with test_tabs {
  play(() => {
    editor = editor_with_sample()
    tab = editor.open_tab("/sources/{source_id(editor, "Northfield")}")
    expect tab.texts(css(".byline a")) == ["Miriam Adler", "Priya Nair", "Tomás Reyes"]
    tab.visit("/sources/{source_id(editor, "Meadows")}")
    expect tab.texts(css(".byline a")) == ["Salma Haddad"] and not tab.is_visible("Delete")
  })
}

// A link that's lost makes two experts seem independent, so every form that has the picker is here.
test "no form saves while a source's name is typed and not picked" with test_tabs {
  set_time_limit(5m)
  (form, typed) = (each(0..4), each("Census", "cen", "Not listed"))
  play(() => {
    editor = signed_in("admin")
    (_, poll) = (add_study(editor, "Census"), add_study(editor, "Poll"))
    ada = add_expert(editor, "Ada", [])
    forms: List<(Text, Text, List<(Text, Text)>, Text)> = [
      ("/sources", "Add a source", [("Title or name", "Atlas")], "Add source"),
      ("/sources/{poll}", "Edit", [("Title or name", "Exit poll")], "Save"),
      (
        "/experts",
        "Add an expert",
        [("Name", "Ben"), ("Subjects", "Bees,"), ("Phone", "1")],
        "Add expert",
      ),
      ("/experts/{ada}", "Edit", [("Name", "Ada Okafor")], "Save"),
    ]

    (address, opener, entries, button) = forms[form]
    (before, tab) = (stored_list(), editor.open_tab(address))
    tab.click(opener)
    tab.type("Relies on", typed)
    for (field, text) in entries { tab.type(field, text) }
    tab.click(button)
    expect stored_list() == before

    tab.type("Relies on", "")
    tab.focus(button)
    tab.press("enter")
    expect stored_list() != before
  })
}

fn stored_list() -> List<Text> {
  (stored_rows("sources") + stored_rows("experts")).map(row => row.value)
}

test "a source with a short name can be picked, though fifty others have those letters"
    with test_tabs {
  play(() => {
    editor = signed_in("admin")
    for i in 0..50 { _ = add_study(editor, "Council {i}") }
    (un, ada) = (add_study(editor, "UN"), add_expert(editor, "Ada", []))
    tab = editor.open_tab("/experts/{ada}/edit")
    tab.type("Relies on", "UN")
    tab.press("enter")
    tab.click("Save")
    expect editor.send(Server.experts.details(ada)).relies_on.saved == [un]
  })
}
