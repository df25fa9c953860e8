import tasks
import test_tabs { BrowserTab, css }
import unicode
import server/scenarios { TestClient, becomes_true, stored_rows }
import ./account { joined, signed_in }
import ./claims { add_claim }
import ./controls { pick }
import ./main { play }
import ./people { invited }
import ./records { Subject }
import ./requests { ask_for, grant, refuse }
import ./sample { editor_with_sample, expert_id, source_id }
import ./sources { add_study }

with scenarios

// A willing expert on bees, whose address is NAME@experts.example.
pub fn bee_expert(name: Str, relies_on: List<Text>) -> ExpertDetails {
  contact = ContactDetails { email: "{name.lower_ascii()}@experts.example", phone: "", advice: "" }
  ExpertDetails {
    name,
    position: "",
    subjects: Picks { added: ["Bees"] },
    relies_on: Picks { added: relies_on },
    is_willing: true,
    contact,
  }
}

pub fn add_expert(editor: TestClient, name: Str, relies_on: List<Text>) -> Text {
  editor.send(Server.experts.add(bee_expert(name, relies_on)))
}

pub fn change_expert(editor: TestClient, id: Str, change: fn(edit ExpertDetails)) {
  saved = editor.send(Server.experts.details(id))
  var changed = copy saved
  change(edit changed)
  _ = editor.send(Server.experts.update(id, Edit.of(saved, changed)))
}

pub fn set_sources(editor: TestClient, id: Str, relies_on: List<Text>) {
  change_expert(editor, id, it => it.relies_on.choose(relies_on))
}

// Renames an expert, and confirms that they aren't any of the others.
pub fn make_namesake(editor: TestClient, id: Str, name: Str) {
  saved = editor.send(Server.experts.details(id))
  everyone = editor.send(Server.experts.list()).map(expert => expert.id)
  _ = editor.send(
    Server.experts.update(id, Edit.of(saved, ExpertDetails { ..saved, name }), everyone)
  )
}

test "a checker sees an expert's profile, and only an editor sees how to reach them" {
  play(() => {
    (editor, ann) = (signed_in("admin"), joined("ann"))
    ada = add_expert(editor, "Ada", [add_study(editor, "Census")])
    expect editor.send(Server.experts.profile(ada)).contact?.email == "ada@experts.example"
    seen = ann.send(Server.experts.profile(ada))
    expect seen.card.relies_on[0].name == "Census" and seen.contact is none
    expect ann.send(Server.experts.details(ada)) fails e and e.kind is :forbidden

    right_guess = editor.send(Server.experts.details(ada))
    expect ann.send(Server.experts.update(ada, Edit.of(right_guess, right_guess))) fails e
      and e.kind is :forbidden
  })
}

test "an editor's directory has every expert, and a checker's just those they were granted" {
  play(() => {
    (editor, ann, bo) = (editor_with_sample(), joined("ann"), joined("bo"))
    expect editor.send(Server.experts.directory()).size == 10

    (claim_id, id) = (add_claim(ann), expert_id(ann, "Solheim"))
    request_id = ask_for(ann, claim_id, "Solheim")
    refuse(editor, ask_for(ann, claim_id, "Boateng"))
    expect ann.send(Server.experts.directory()).is_empty()

    grant(editor, request_id)
    expect ann.send(Server.experts.directory())
      == [DirectoryEntry { id, email: "solheim@experts.example", phone: "+1 202 555 0103" }]
    expect bo.send(Server.experts.directory()).is_empty()

    change_expert(editor, id, it => { it.is_willing = false })
    expect ann.send(Server.experts.directory()).is_empty()
    expect editor.send(Server.experts.directory()).size == 10
  })
}

test "subjects that differ only in case or spacing are one subject" {
  play(() => {
    editor = signed_in("admin")
    (_, ben) = (add_expert(editor, "Ada", []), add_expert(editor, "Ben", []))
    change_expert(editor, ben, it => it.subjects.choose(["bees", " Ants ", "ANTS"]))
    expect editor.send(Server.experts.details(ben)).subjects.saved == ["bees", "Ants"]
    expect editor.send(Server.experts.subjects()) == ["Ants", "Bees"]
  })
}

test "an expert needs a subject, sources that exist, and if willing a way to be reached" {
  play(() => {
    editor = signed_in("admin")
    ada = add_expert(editor, "Ada", [])
    expect change_expert(editor, ada, it => it.subjects.choose([])) fails e
      and e.message.contains("at least one subject")
    expect change_expert(editor, ada, it => it.subjects.choose([" "])) fails e
      and e.message.contains("1 to 60 characters")
    expect set_sources(editor, ada, ["gone"]) fails e and e.message.contains("has been deleted")
    expect change_expert(editor, ada, it => { it.contact.email = "" }) fails e
      and e.message.contains("needs an email address or a phone number")
    change_expert(editor, ada, it => {
      it.is_willing = false
      it.contact.email = ""
    })
  })
}

test "an expert keeps their source from being deleted, and takes their contact details with them" {
  play(() => {
    editor = signed_in("admin")
    census = add_study(editor, "Census")
    ada = add_expert(editor, "Ada", [census])
    deleting = Server.sources.delete(Seen.of(editor.send(Server.sources.profile(census)).saved))
    expect editor.send(deleting) fails e and e.message.contains("still relied on")

    expect stored_rows("contacts").size == 1
    editor.send(Server.experts.delete(Seen.of(editor.send(Server.experts.profile(ada)).card)))
    expect stored_rows("contacts").is_empty()
    editor.send(deleting)
  })
}

test "an expert can't be entered again, and so be offered as her own second source" {
  play(() => {
    editor = editor_with_sample()
    var again = editor.send(Server.experts.details(expert_id(editor, "Adler")))
    again.name = each("Miriam Adler", "miriam  adler")
    again.relies_on.choose([source_id(editor, "Meadows")])
    confirmed = [expert_id(editor, "Adler")]
    expect editor.send(Server.experts.add(again, confirmed[..each(0, 1)])) fails e
      and e.message
        == "Miriam Adler (Professor of psychology, Ashgrove University) is already on the list."
    expect editor.send(Server.experts.list()).size == 10
  })
}

test "a confirmation covers just the namesakes that the editor was shown" {
  play(() => {
    editor = editor_with_sample()
    first = expert_id(editor, "Shaw")
    shaw = ExpertDetails { ..bee_expert("Shaw", []), name: "Victor Shaw" }
    second = editor.send(Server.experts.add(shaw, [first]))

    vet = ExpertDetails { ..shaw, position: "Vet" }
    expect editor.send(Server.experts.add(vet, [first])) fails e and e.code == "namesake"
    _ = editor.send(Server.experts.add(vet, [first, second]))
  })
}

test "of two editors who add the same name at once, one is stopped" {
  (position, reason) =
    each(("", "Nadia Okafor is already on the list."), ("Vet", "Another expert has this name."))
  play(() => {
    (admin, (eve, _)) = (signed_in("admin"), invited("eve", :editor))
    nadia = ExpertDetails { ..bee_expert("Nadia", []), name: "Nadia Okafor" }
    racing = [
      admin.new_call(Server.experts.add(nadia)),
      eve.new_call(Server.experts.add(ExpertDetails { ..nadia, position })),
    ]

    simulate(only: [], () => {
      replies = tasks.map_index(racing.size, i => racing[i].send())
      expect replies.count(reply => reply.status() == 200) == 1
      expect replies.count(reply => reply.contains(reason)) == 1
      expect stored_rows("experts").size == 1
    })
  })
}

test "either of two entries that an earlier build saved for one expert can still be edited" {
  var db = State {}
  nadia = ExpertDetails { ..bee_expert("Nadia", []), name: "Nadia Okafor" }
  save(edit db, "one", nadia)
  db.experts.put("two", find(db, "one"))

  id = each("one", "two")
  save(edit db, id, ExpertDetails { ..nadia, subjects: Picks { added: ["Ants"] } })
  expect find(db, id).covers("Ants")
  save(edit db, id, ExpertDetails { ..nadia, position: "Vet" })
  expect save(edit db, id, nadia) fails e and e.message == "Nadia Okafor is already on the list."
}

test "an expert whom an earlier build saved with no words in their name or subject can be edited" {
  var db = State {}
  saved = Expert { name: "???", position: "", subjects: ["—"], relies_on: [], is_willing: true }
  db.experts.put("one", saved)
  entered = ExpertDetails {
    ..bee_expert("Ada", []),
    name: "???",
    subjects: Picks { added: ["—", "Bees"] },
  }

  save(edit db, "one", entered)
  expect find(db, "one") == Expert { ..saved, subjects: ["—", "Bees"] }
  expect save(edit db, "one", ExpertDetails { ..entered, name: "!!!" }) fails _
  expect save(edit db, "one", ExpertDetails {
    ..entered,
    subjects: Picks { added: ["—", "?"] },
  }) fails _
}

// ## Through the page

test "an editor adds an expert, and records a missing source on the way" with test_tabs {
  play(() => {
    editor = signed_in("admin")
    _ = add_study(editor, "Census")
    tab = editor.open_tab("/experts")
    tab.click("Add an expert")
    tab.type("Name", "Ada Okafor")
    tab.type("Subjects", "Bees, Ants,")
    pick(tab, "Relies on", "Census")
    tab.click("Record a source that isn't listed")
    tab.type("Title or name", "Hive trial")
    tab.click("Add source")
    tab.click("Add expert")
    expect tab.is_visible("A willing expert needs an email address or a phone number.")

    tab.type("Phone", "555 0100")
    tab.click("Add expert")
    expect tab.texts(css("h1")) == ["Ada Okafor"]
    expect tab.texts(css(".badges .badge")) == ["Bees", "Ants"]
    expect tab.texts(css("[aria-label='What they rely on'] li")) == ["Census", "Hive trial"]
    expect tab.texts(css(".contact li")) == ["555 0100"]
  })
}

test "an expert's form says what a name has to be, if that's left blank" with test_tabs {
  play(() => {
    editor = editor_with_sample()
    for (address, save) in [
      (Text("/experts/new"), "Add expert"),
      ("/experts/{expert_id(editor, "Lowe")}/edit", "Save"),
    ] {
      tab = editor.open_tab(address)
      tab.type("Name", "")
      tab.click(save)
      expect tab.texts(css(".field-error")) == ["Enter a name of up to 160 characters."]
    }
  })
}

test "an editor marks an expert as unwilling, and then deletes them" with test_tabs {
  play(() => {
    editor = signed_in("admin")
    tab = editor.open_tab("/experts/{add_expert(editor, "Ada", [])}")
    tab.click("Edit")
    tab.click("Willing to be introduced")
    tab.click("Save")
    expect tab.is_visible("Not taking requests") and tab.is_visible("ada@experts.example")
    tab.click("Delete")
    tab.click("Delete expert")
    expect tab.is_visible("Nobody is on the list yet.")
  })
}

test "a checker searches the list by subject, and is offered no way to change it" with test_tabs {
  play(() => {
    editor = signed_in("admin")
    ben = add_expert(editor, "Ben", [add_study(editor, "Census"), add_study(editor, "Poll")])
    change_expert(editor, ben, it => it.subjects.choose(["Ants"]))
    _ = add_expert(editor, "Ada", [])
    tab = joined("ann").open_tab("/experts")
    expect tab.texts(css("td a")) == ["Ada", "Ben"] and not tab.is_visible("Add an expert")
    expect tab.texts(css("td:last-child")) == ["None yet", "2"]

    tab.type("Search", "ants")
    expect tab.texts(css("td a")) == ["Ben"]
    tab.click("Ben")
    expect not tab.screen().contains("@experts.example") and not tab.is_visible("Edit")
  })
}

test "a source that was typed but not picked stops the expert's form" with test_tabs {
  play(() => {
    editor = signed_in("admin")
    (census, poll) = (add_study(editor, "Census"), add_study(editor, "Poll"))
    ada = add_expert(editor, "Ada", [poll])
    tab = editor.open_tab("/experts/{ada}/edit")
    tab.type("Relies on", "Census")
    tab.click("Save")
    expect tab.is_visible("Pick a source from the list, or clear what you typed.")
    pick(tab, "Relies on", "Census")
    expect not tab.is_visible("Pick a source from the list, or clear what you typed.")
    tab.click("Save")
    expect editor.send(Server.experts.details(ada)).relies_on.saved == [poll, census]
  })
}

test "a new subject is kept as typed, though it's part of one that's known" with test_tabs {
  (typed, key) = (each("Ant", "Plant", "ts"), each("enter", "tab"))
  play(() => {
    editor = signed_in("admin")
    (ada, ben) = (add_expert(editor, "Ada", []), add_expert(editor, "Ben", []))
    change_expert(editor, ben, it => it.subjects.choose(["Plants"]))
    tab = editor.open_tab("/experts/{ada}/edit")
    tab.type("Subjects", "plants")
    expect tab.texts(css("[role=option]")) == ["Plants"]
    tab.type("Subjects", typed)
    expect tab.texts(css("[role=option]")) == ["{typed} New subject", "Plants"]
    tab.press(key)
    tab.click("Save")
    expect editor.send(Server.experts.details(ada)).subjects.saved == [Text("Bees"), Text(typed)]
  })
}

test "a half-typed subject is marked as new, and is saved without the mark" with test_tabs {
  play(() => {
    editor = editor_with_sample()
    id = expert_id(editor, "Tanaka")
    tab = editor.open_tab("/experts/{id}/edit")
    tab.type("Subjects", "sle")
    expect tab.texts(css("[role=option]")) == ["sle New subject", "Sleep"]
    tab.click(css("[role=option]", text: "sle New subject"))
    tab.click("Save")
    expect editor.send(Server.experts.details(id)).subjects.saved == ["Pollinators", "sle"]
  })
}

test "typed words are offered as new just if no listed expert would be found by them"
    with test_tabs {
  play(() => {
    editor = signed_in("admin")
    subjects: List<Subject> = ["Public health", "Public health law", "Café culture", "Women’s work"]
    listed = Expert { name: "Ben", position: "", subjects, relies_on: [], is_willing: true }
    ben = add_expert(editor, "Ben", [])
    change_expert(editor, ben, it => it.subjects.choose(subjects.map(subject => Text(subject))))

    tab = editor.open_tab("/experts/new")
    for subject in subjects {
      for typed in [
        subject.replace(" ", "  "),
        subject.lower_ascii().replace(" ", "  "),
        subject.replace(" ", "\u{a0}"),
        subject.replace(" ", ""),
        subject.replace("’", "'"),
        subject.replace("é", "e"),
        subject.replace("o", "o\u{ad}"),
        unicode.upper(subject),
        unicode.nfd(subject),
        Text(subject.first_bytes(subject.size - 1)),
      ] {
        tab.type("Subjects", typed)
        offered = tab.texts(css("[role=option]"))
        is_new = not listed.covers(typed)
        expect offered.first() == if is_new { "{typed} New subject" } else { Text(subject) }
        expect offered[1..].all(it => it != offered[0] and subjects.any(known => known == it))
      }
    }
  })
}

test "a pick that another editor deletes stops the save, and is marked until it's removed"
    with test_tabs {
  play(() => {
    (editor, (eve, _)) = (editor_with_sample(), invited("eve", :editor))
    (lowe, audit) = (expert_id(editor, "Lowe"), add_study(editor, "Audit"))
    tab = editor.open_tab("/experts/{lowe}/edit")
    for name in ["Audit", "Forty Meadows field count"] { pick(tab, "Relies on", name) }
    eve.send(Server.sources.delete(Seen.of(eve.send(Server.sources.profile(audit)).saved)))
    tab.click("Save")
    expect tab.is_visible("One of those sources has been deleted. Remove it, and save again.")
    expect editor.send(Server.experts.details(lowe)).relies_on.saved.is_empty()

    expect becomes_true(15s, () => tab.is_visible("Remove: (deleted)"))
    tab.click("Remove: (deleted)")
    tab.click("Save")
    expect tab.texts(css("[aria-label='What they rely on'] li")) == ["Forty Meadows field count"]
  })
}

test "a source that's recorded from an expert's form stays listed if that form is canceled"
    with test_tabs {
  play(() => {
    editor = editor_with_sample()
    tab = editor.open_tab("/experts/{expert_id(editor, "Lowe")}/edit")
    tab.click("Record a source that isn't listed")
    tab.type("Title or name", "Audit")
    tab.click("Add source")
    expect tab.is_visible("Remove: Audit")

    tab.click("Cancel")
    expect tab.texts(css("h1")) == ["Hannah Lowe"]
    expect tab.count(css("[aria-label='What they rely on'] li")) == 0
    listed = editor.send(Server.sources.list())
    expect listed.first_where(it => it.name == "Audit")?.relied_on_by == 0
  })
}

test "a checker who opens the address of an expert's form is told that it's for editors"
    with test_tabs {
  play(() => {
    (_, ann) = (editor_with_sample(), joined("ann"))
    tab = ann.open_tab("/")
    for address in [Text("/experts/new"), "/experts/{expert_id(ann, "Lowe")}/edit"] {
      tab.visit(address)
      expect tab.is_visible("Only an editor can do that.") and tab.count(css("form")) == 0
    }
  })
}

// ## Namesakes, through the page

fn enter_expert(editor: TestClient, name: Str, position: Str) -> BrowserTab {
  tab = editor.open_tab("/experts/new")
  tab.type("Name", name)
  tab.type("Position (optional)", position)
  tab.type("Subjects", "Pollinators,")
  pick(tab, "Relies on", "Forty Meadows field count")
  tab.type("Phone", "555 0100")
  tab
}

fn positions_shown(tab: BrowserTab) -> List<Text> { tab.texts(css(".namesakes small")) }

test "a namesake is added once that's confirmed, and can't take the other's position"
    with test_tabs {
  play(() => {
    editor = editor_with_sample()
    tab = enter_expert(editor, "Victor Shaw", "Beekeeper")
    for _ in 0..2 {
      tab.click("Add expert")
      expect positions_shown(tab) == ["Neurologist, on sabbatical"]
      expect editor.send(Server.experts.list()).size == 10
    }

    tab.click("This is a different person")
    tab.click("Add expert")
    expect tab.texts(css("hgroup > *")) == ["Victor Shaw", "Beekeeper"]
    expect tab.texts(css(".badges .badge")) == ["Pollinators"]
    expect tab.texts(css("[aria-label='What they rely on'] li")) == ["Forty Meadows field count"]
    expect tab.texts(css(".contact li")) == ["555 0100"]
    expect editor.send(Server.experts.list()).size == 11

    tab.click("Edit")
    tab.type("Phone", "555 0199")
    tab.click("Save")
    expect tab.texts(css(".contact li")) == ["555 0199"]
    tab.click("Edit")
    tab.type("Position (optional)", "neurologist, on sabbatical")
    tab.click("Save")
    expect tab.is_visible("Victor Shaw (Neurologist, on sabbatical) is already on the list.")
    tab.type("Position (optional)", "Retired beekeeper")
    tab.click("Save")
    expect tab.texts(css("hgroup > *")) == ["Victor Shaw", "Retired beekeeper"]
  })
}

test "renaming an expert to another's name is stopped until that's confirmed" with test_tabs {
  is_confirmed = each(false, true)
  play(() => {
    editor = editor_with_sample()
    tab = editor.open_tab("/experts/{expert_id(editor, "Lowe")}/edit")
    tab.set_allowed(:dialogs, true)
    tab.type("Name", "Priya Nair")
    tab.click("Save")
    expect positions_shown(tab) == ["Policy director, Classrooms First"]
    if is_confirmed { tab.click("This is a different person") }
    tab.click(if is_confirmed { "Save" } else { "Cancel" })
    expect tab.texts(css("h1")) == [if is_confirmed { "Priya Nair" } else { "Hannah Lowe" }]
  })
}

test "a confirmation isn't carried over to another name" with test_tabs {
  play(() => {
    tab = enter_expert(editor_with_sample(), "Victor Shaw", "Beekeeper")
    tab.click("Add expert")
    tab.click("This is a different person")
    tab.type("Name", "Priya Nair")
    expect positions_shown(tab).is_empty()
    tab.click("Add expert")
    expect positions_shown(tab) == ["Policy director, Classrooms First"]
    expect not tab.is_checked("This is a different person")
  })
}

test "an editor whose form is overtaken by another's is told who is listed" with test_tabs {
  play(() => {
    editors = [editor_with_sample(), invited("eve", :editor).0]
    tabs = editors.map(editor => enter_expert(editor, "Nadia Okafor", ""))
    tabs[0].set_network(:late_request(1s))
    for tab in tabs { tab.click("Add expert") }
    expect becomes_true(10s, () => {
      tabs.count(tab => tab.is_visible("Nadia Okafor is already on the list.")) == 1
    })

    expect editors[0].send(Server.experts.list()).size == 11
  })
}
