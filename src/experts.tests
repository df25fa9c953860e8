import test_tabs { css }
import server/scenarios { TestClient, becomes_true, stored_rows }
import ./account { joined, signed_in }
import ./controls { pick }
import ./main { play }
import ./people { invited }
import ./sample { editor_with_sample, expert_id }
import ./sources { add_study }

with scenarios

// A willing expert on bees, whose address is NAME@experts.example.
pub fn bee_expert(name: Str, relies_on: List<Text>) -> ExpertDetails {
  contact = ContactDetails { email: "{name.lower_ascii()}@experts.example", phone: "", advice: "" }
  ExpertDetails {
    name,
    position: "",
    subjects: Picks { added: ["Bees"] },
    relies_on: Picks { added: relies_on },
    is_willing: true,
    contact,
  }
}

pub fn add_expert(editor: TestClient, name: Str, relies_on: List<Text>) -> Text {
  editor.send(Server.experts.add(bee_expert(name, relies_on)))
}

pub fn change_expert(editor: TestClient, id: Str, change: fn(edit ExpertDetails)) {
  saved = editor.send(Server.experts.details(id))
  var changed = copy saved
  change(edit changed)
  _ = editor.send(Server.experts.update(id, Edit.of(saved, changed)))
}

pub fn set_sources(editor: TestClient, id: Str, relies_on: List<Text>) {
  change_expert(editor, id, it => it.relies_on.choose(relies_on))
}

// Renames an expert, and confirms that they aren't any of the others.
pub fn make_namesake(editor: TestClient, id: Str, name: Str) {
  saved = editor.send(Server.experts.details(id))
  everyone = editor.send(Server.experts.list()).map(expert => expert.id)
  _ = editor.send(
    Server.experts.update(id, Edit.of(saved, ExpertDetails { ..saved, name }), everyone)
  )
}

test "an expert needs a subject, sources that exist, and if willing a way to be reached" {
  play(() => {
    editor = signed_in("admin")
    ada = add_expert(editor, "Ada", [])
    expect change_expert(editor, ada, it => it.subjects.choose([])) fails e
      and e.message.contains("at least one subject")
    expect change_expert(editor, ada, it => it.subjects.choose([" "])) fails e
      and e.message.contains("1 to 60 characters")
    expect set_sources(editor, ada, ["gone"]) fails e and e.message.contains("has been deleted")
    expect change_expert(editor, ada, it => { it.contact.email = "" }) fails e
      and e.message.contains("needs an email address or a phone number")
    change_expert(editor, ada, it => {
      it.is_willing = false
      it.contact.email = ""
    })
  })
}

test "an expert keeps their source from being deleted, and takes their contact details with them" {
  play(() => {
    editor = signed_in("admin")
    census = add_study(editor, "Census")
    ada = add_expert(editor, "Ada", [census])
    deleting = Server.sources.delete(Seen.of(editor.send(Server.sources.profile(census)).saved))
    expect editor.send(deleting) fails e and e.message.contains("still relied on")

    expect stored_rows("contacts").size == 1
    editor.send(Server.experts.delete(Seen.of(editor.send(Server.experts.profile(ada)).card)))
    expect stored_rows("contacts").is_empty()
    editor.send(deleting)
  })
}

test "an expert whom an earlier build saved with no words in their name or subject can be edited" {
  var db = State {}
  saved = Expert { name: "???", position: "", subjects: ["—"], relies_on: [], is_willing: true }
  db.experts.put("one", saved)
  entered = ExpertDetails {
    ..bee_expert("Ada", []),
    name: "???",
    subjects: Picks { added: ["—", "Bees"] },
  }

  save(edit db, "one", entered)
  expect find(db, "one") == Expert { ..saved, subjects: ["—", "Bees"] }
  expect save(edit db, "one", ExpertDetails { ..entered, name: "!!!" }) fails _
  expect save(edit db, "one", ExpertDetails {
    ..entered,
    subjects: Picks { added: ["—", "?"] },
  }) fails _
}

// ## Through the page

test "an editor adds an expert, and records a missing source on the way" with test_tabs {
  play(() => {
    editor = signed_in("admin")
    _ = add_study(editor, "Census")
    tab = editor.open_tab("/experts")
    tab.click("Add an expert")
    tab.type("Name", "Ada Okafor")
    tab.type("Subjects", "Bees, Ants,")
    pick(tab, "Relies on", "Census")
    tab.click("Record a source that isn't listed")
    tab.type("Title or name", "Hive trial")
    tab.click("Add source")
    tab.click("Add expert")
    expect tab.is_visible("A willing expert needs an email address or a phone number.")

    tab.type("Phone", "555 0100")
    tab.click("Add expert")
    expect tab.texts(css("h1")) == ["Ada Okafor"]
    expect tab.texts(css(".badges .badge")) == ["Bees", "Ants"]
    expect tab.texts(css("[aria-label='What they rely on'] li")) == ["Census", "Hive trial"]
    expect tab.texts(css(".contact li")) == ["555 0100"]
  })
}

test "an expert's form says what a name has to be, if that's left blank" with test_tabs {
  play(() => {
    editor = editor_with_sample()
    for (address, save) in [
      (Text("/experts/new"), "Add expert"),
      ("/experts/{expert_id(editor, "Lowe")}/edit", "Save"),
    ] {
      tab = editor.open_tab(address)
      tab.type("Name", "")
      tab.click(save)
      expect tab.texts(css(".field-error")) == ["Enter a name of up to 160 characters."]
    }
  })
}

test "an editor marks an expert as unwilling, and then deletes them" with test_tabs {
  play(() => {
    editor = signed_in("admin")
    tab = editor.open_tab("/experts/{add_expert(editor, "Ada", [])}")
    tab.click("Edit")
    tab.click("Willing to be introduced")
    tab.click("Save")
    expect tab.is_visible("Not taking requests") and tab.is_visible("ada@experts.example")
    tab.click("Delete")
    tab.click("Delete expert")
    expect tab.is_visible("Nobody is on the list yet.")
  })
}

test "a checker searches the list by subject, and is offered no way to change it" with test_tabs {
  play(() => {
    editor = signed_in("admin")
    ben = add_expert(editor, "Ben", [add_study(editor, "Census"), add_study(editor, "Poll")])
    change_expert(editor, ben, it => it.subjects.choose(["Ants"]))
    _ = add_expert(editor, "Ada", [])
    tab = joined("ann").open_tab("/experts")
    expect tab.texts(css("td a")) == ["Ada", "Ben"] and not tab.is_visible("Add an expert")
    expect tab.texts(css("td:last-child")) == ["None yet", "2"]

    tab.type("Search", "ants")
    expect tab.texts(css("td a")) == ["Ben"]
    tab.click("Ben")
    expect not tab.screen().contains("@experts.example") and not tab.is_visible("Edit")
  })
}

test "a source that was typed but not picked stops the expert's form" with test_tabs {
  play(() => {
    editor = signed_in("admin")
    (census, poll) = (add_study(editor, "Census"), add_study(editor, "Poll"))
    ada = add_expert(editor, "Ada", [poll])
    tab = editor.open_tab("/experts/{ada}/edit")
    tab.type("Relies on", "Census")
    tab.click("Save")
    expect tab.is_visible("Pick a source from the list, or clear what you typed.")
    pick(tab, "Relies on", "Census")
    expect not tab.is_visible("Pick a source from the list, or clear what you typed.")
    tab.click("Save")
    expect editor.send(Server.experts.details(ada)).relies_on.saved == [poll, census]
  })
}

test "a pick that another editor deletes stops the save, and is marked until it's removed"
    with test_tabs {
  play(() => {
    (editor, (eve, _)) = (editor_with_sample(), invited("eve", :editor))
    (lowe, audit) = (expert_id(editor, "Lowe"), add_study(editor, "Audit"))
    tab = editor.open_tab("/experts/{lowe}/edit")
    for name in ["Audit", "Forty Meadows field count"] { pick(tab, "Relies on", name) }
    eve.send(Server.sources.delete(Seen.of(eve.send(Server.sources.profile(audit)).saved)))
    tab.click("Save")
    expect tab.is_visible("One of those sources has been deleted. Remove it, and save again.")
    expect editor.send(Server.experts.details(lowe)).relies_on.saved.is_empty()

    expect becomes_true(15s, () => tab.is_visible("Remove: (deleted)"))
    tab.click("Remove: (deleted)")
    tab.click("Save")
    expect tab.texts(css("[aria-label='What they rely on'] li")) == ["Forty Meadows field count"]
  })
}

test "a source that's recorded from an expert's form stays listed if that form is canceled"
    with test_tabs {
  play(() => {
    editor = editor_with_sample()
    tab = editor.open_tab("/experts/{expert_id(editor, "Lowe")}/edit")
    tab.click("Record a source that isn't listed")
    tab.type("Title or name", "Audit")
    tab.click("Add source")
    expect tab.is_visible("Remove: Audit")

    tab.click("Cancel")
    expect tab.texts(css("h1")) == ["Hannah Lowe"]
    expect tab.count(css("[aria-label='What they rely on'] li")) == 0
    listed = editor.send(Server.sources.list())
    expect listed.first_where(it => it.name == "Audit")?.relied_on_by == 0
  })
}

test "a checker who opens the address of an expert's form is told that it's for editors"
    with test_tabs {
  play(() => {
    (_, ann) = (editor_with_sample(), joined("ann"))
    tab = ann.open_tab("/")
    for address in [Text("/experts/new"), "/experts/{expert_id(ann, "Lowe")}/edit"] {
      tab.visit(address)
      expect tab.is_visible("Only an editor can do that.") and tab.count(css("form")) == 0
    }
  })
}
