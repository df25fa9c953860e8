import tasks
import test_tabs { css }
import server/scenarios { TestClient, stored_rows }
import ./account { joined, signed_in }
import ./main { play }
import ./people { invited }
import ./sample { editor_with_sample, expert_id, source_id }
import ./sources { add_study, pick }

with scenarios

// A willing expert on bees, whose address is NAME@experts.example.
pub fn bee_expert(name: Str, relies_on: List<Text>) -> ExpertDetails {
  contact = ContactDetails { email: "{name.lower_ascii()}@experts.example", phone: "", advice: "" }
  ExpertDetails { name, position: "", subjects: ["Bees"], relies_on, is_willing: true, contact }
}

pub fn add_expert(editor: TestClient, name: Str, relies_on: List<Text>) -> Text {
  editor.send(Server.experts.add(bee_expert(name, relies_on)))
}

pub fn change_expert(editor: TestClient, id: Str, change: fn(edit ExpertDetails)) {
  saved = editor.send(Server.experts.details(id))
  var changed = copy saved
  change(edit changed)
  _ = editor.send(Server.experts.update(id, Edit.of(saved, changed)))
}

test "a checker sees an expert's profile, and only an editor sees how to reach them" {
  play(() => {
    (editor, ann) = (signed_in("admin"), joined("ann"))
    ada = add_expert(editor, "Ada", [add_study(editor, "Census")])
    expect editor.send(Server.experts.profile(ada)).contact?.email == "ada@experts.example"
    seen = ann.send(Server.experts.profile(ada))
    expect seen.card.relies_on[0].name == "Census" and seen.contact is none
    expect ann.send(Server.experts.details(ada)) fails e and e.kind is :forbidden

    right_guess = editor.send(Server.experts.details(ada))
    expect ann.send(Server.experts.update(ada, Edit.of(right_guess, right_guess))) fails e
      and e.kind is :forbidden
  })
}

test "subjects that differ only in case or spacing are one subject" {
  play(() => {
    editor = signed_in("admin")
    (_, ben) = (add_expert(editor, "Ada", []), add_expert(editor, "Ben", []))
    change_expert(editor, ben, it => { it.subjects = ["bees", " Ants ", "ANTS"] })
    expect editor.send(Server.experts.details(ben)).subjects == ["bees", "Ants"]
    expect editor.send(Server.experts.subjects()) == ["Ants", "Bees"]
  })
}

test "an expert needs a subject, sources that exist, and if willing a way to be reached" {
  play(() => {
    editor = signed_in("admin")
    ada = add_expert(editor, "Ada", [])
    expect change_expert(editor, ada, it => { it.subjects = [] }) fails e
      and e.message.contains("at least one subject")
    expect change_expert(editor, ada, it => { it.subjects = [" "] }) fails e
      and e.message.contains("1 to 60 characters")
    expect change_expert(editor, ada, it => { it.relies_on = ["gone"] }) fails e
      and e.message.contains("has been deleted")
    expect change_expert(editor, ada, it => { it.contact.email = "" }) fails e
      and e.message.contains("needs an email address or a phone number")
    change_expert(editor, ada, it => {
      it.is_willing = false
      it.contact.email = ""
    })
  })
}

test "an expert keeps their source from being deleted, and takes their contact details with them" {
  play(() => {
    editor = signed_in("admin")
    census = add_study(editor, "Census")
    ada = add_expert(editor, "Ada", [census])
    deleting = Server.sources.delete(Seen.of(editor.send(Server.sources.profile(census)).saved))
    expect editor.send(deleting) fails e and e.message.contains("still relied on")

    expect stored_rows("contacts").size == 1
    editor.send(Server.experts.delete(Seen.of(editor.send(Server.experts.profile(ada)).card)))
    expect stored_rows("contacts").is_empty()
    editor.send(deleting)
  })
}

test "an expert can't be entered again, and so be offered as her own second source" {
  play(() => {
    editor = editor_with_sample()
    var again = editor.send(Server.experts.details(expert_id(editor, "Adler")))
    again.name = each("Miriam Adler", "miriam  adler")
    again.relies_on = [source_id(editor, "Meadows")]
    expect editor.send(Server.experts.add(again)) fails e
      and e.message
        == "Miriam Adler (Professor of psychology, Ashgrove University) is already on the list."
    expect editor.send(Server.experts.list()).size == 10
  })
}

test "of two editors who add the same expert at once, one is told that she's listed" {
  play(() => {
    editors = [signed_in("admin"), invited("eve", :editor).0]
    nadia = ExpertDetails { ..bee_expert("Nadia", []), name: "Nadia Okafor" }
    racing = editors.map(editor => editor.new_call(Server.experts.add(nadia)))
    simulate(only: [], () => {
      replies = tasks.map_index(racing.size, i => racing[i].send())
      expect replies.count(reply => reply.status() == 200) == 1
      expect replies.count(reply => reply.contains("Nadia Okafor is already on the list.")) == 1
      expect stored_rows("experts").size == 1
    })
  })
}

test "either of two entries that an earlier build saved for one expert can still be edited" {
  var db = State {}
  nadia = ExpertDetails { ..bee_expert("Nadia", []), name: "Nadia Okafor" }
  save(edit db, "one", nadia)
  db.experts.put("two", find(db, "one"))

  id = each("one", "two")
  save(edit db, id, ExpertDetails { ..nadia, subjects: ["Ants"] })
  expect find(db, id).covers("Ants")
  save(edit db, id, ExpertDetails { ..nadia, position: "Vet" })
  expect save(edit db, id, nadia) fails e and e.message == "Nadia Okafor is already on the list."
}

// ## Through the page

test "an editor adds an expert, and records a missing source on the way" with test_tabs {
  play(() => {
    editor = signed_in("admin")
    _ = add_study(editor, "Census")
    tab = editor.open_tab("/experts")
    tab.click("Add an expert")
    tab.type("Name", "Ada Okafor")
    tab.type("Subjects", "Bees, Ants,")
    pick(tab, "Relies on", "Census")
    tab.click("Record a source that isn't listed")
    tab.type("Title or name", "Hive trial")
    tab.click("Add source")
    tab.click("Add expert")
    expect tab.is_visible("A willing expert needs an email address or a phone number.")

    tab.type("Phone", "555 0100")
    tab.click("Add expert")
    expect tab.texts(css("h1")) == ["Ada Okafor"]
    expect tab.texts(css(".badges .badge")) == ["Bees", "Ants"]
    expect tab.texts(css("[aria-label='What they rely on'] li")) == ["Census", "Hive trial"]
    expect tab.texts(css(".contact li")) == ["555 0100"]
  })
}

test "an editor marks an expert as unwilling, and then deletes them" with test_tabs {
  play(() => {
    editor = signed_in("admin")
    tab = editor.open_tab("/experts/{add_expert(editor, "Ada", [])}")
    tab.click("Edit")
    tab.click("Willing to be introduced")
    tab.click("Save")
    expect tab.is_visible("Not taking requests") and tab.is_visible("ada@experts.example")
    tab.click("Delete")
    tab.click("Delete expert")
    expect tab.is_visible("Nobody is on the list yet.")
  })
}

test "a checker searches the list by subject, and is offered no way to change it" with test_tabs {
  play(() => {
    editor = signed_in("admin")
    ben = add_expert(editor, "Ben", [add_study(editor, "Census"), add_study(editor, "Poll")])
    change_expert(editor, ben, it => { it.subjects = ["Ants"] })
    _ = add_expert(editor, "Ada", [])
    tab = joined("ann").open_tab("/experts")
    expect tab.texts(css("td a")) == ["Ada", "Ben"] and not tab.is_visible("Add an expert")
    expect tab.texts(css("td:last-child")) == ["None yet", "2"]

    tab.type("Search", "ants")
    expect tab.texts(css("td a")) == ["Ben"]
    tab.click("Ben")
    expect not tab.screen().contains("@experts.example") and not tab.is_visible("Edit")
  })
}

test "a source that was typed but not picked stops the expert's form" with test_tabs {
  play(() => {
    editor = signed_in("admin")
    (census, poll) = (add_study(editor, "Census"), add_study(editor, "Poll"))
    ada = add_expert(editor, "Ada", [poll])
    tab = editor.open_tab("/experts/{ada}/edit")
    tab.type("Relies on", "Census")
    tab.click("Save")
    expect tab.is_visible("Pick a source from the list, or clear what you typed.")
    pick(tab, "Relies on", "Census")
    expect not tab.is_visible("Pick a source from the list, or clear what you typed.")
    tab.click("Save")
    expect editor.send(Server.experts.details(ada)).relies_on == [poll, census]
  })
}

test "a new subject is kept as typed, though it's part of one that's known" with test_tabs {
  (typed, key) = (each("Ant", "Plant", "ts"), each("enter", "tab"))
  play(() => {
    editor = signed_in("admin")
    (ada, ben) = (add_expert(editor, "Ada", []), add_expert(editor, "Ben", []))
    change_expert(editor, ben, it => { it.subjects = ["Plants"] })
    tab = editor.open_tab("/experts/{ada}/edit")
    tab.type("Subjects", "plants")
    expect tab.texts(css("[role=option]")) == ["Plants"]
    tab.type("Subjects", typed)
    expect tab.texts(css("[role=option]")) == [Text(typed), Text("Plants")]
    tab.press(key)
    tab.click("Save")
    expect editor.send(Server.experts.details(ada)).subjects == [Text("Bees"), Text(typed)]
  })
}

test "an editor who follows a link by mistake keeps the sources they've picked" with test_tabs {
  play(() => {
    editor = signed_in("admin")
    (census, ada) = (add_study(editor, "Census"), add_expert(editor, "Ada", []))
    tab = editor.open_tab("/experts/{ada}/edit")
    pick(tab, "Relies on", "Census")
    tab.click("Sources")  // A test's tab says no when it's asked whether to leave.
    tab.click("Save")
    expect editor.send(Server.experts.details(ada)).relies_on == [census]
  })
}
