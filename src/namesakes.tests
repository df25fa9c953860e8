// An expert who is given a name that another has. names.tests has the ways to spell one name.
import tasks
import test_tabs { BrowserTab, css }
import server/scenarios { TestClient, becomes_true, stored_rows }
import ../share/picks { Picks }
import ./account { signed_in }
import ./controls { pick }
import ./experts { ExpertDetails, bee_expert, find, save }
import ./main { play }
import ./people { invited }
import ./sample { editor_with_sample, expert_id, source_id }
import ./state { State }

with scenarios

test "an expert can't be entered again, and so be offered as her own second source" {
  play(() => {
    editor = editor_with_sample()
    var again = editor.send(Server.experts.details(expert_id(editor, "Adler")))
    again.name = each("Miriam Adler", "miriam  adler")
    again.relies_on.choose([source_id(editor, "Meadows")])
    confirmed = [expert_id(editor, "Adler")]
    expect editor.send(Server.experts.add(again, confirmed[..each(0, 1)])) fails e
      and e.message
        == "Miriam Adler (Professor of psychology, Ashgrove University) is already on the list."
    expect editor.send(Server.experts.list()).size == 10
  })
}

test "a confirmation covers just the namesakes that the editor was shown" {
  play(() => {
    editor = editor_with_sample()
    first = expert_id(editor, "Shaw")
    shaw = ExpertDetails { ..bee_expert("Shaw", []), name: "Victor Shaw" }
    second = editor.send(Server.experts.add(shaw, [first]))

    vet = ExpertDetails { ..shaw, position: "Vet" }
    expect editor.send(Server.experts.add(vet, [first])) fails e and e.code == "namesake"
    _ = editor.send(Server.experts.add(vet, [first, second]))
  })
}

test "of two editors who add the same name at once, one is stopped" {
  (position, reason) =
    each(("", "Nadia Okafor is already on the list."), ("Vet", "Another expert has this name."))
  play(() => {
    (admin, (eve, _)) = (signed_in("admin"), invited("eve", :editor))
    nadia = ExpertDetails { ..bee_expert("Nadia", []), name: "Nadia Okafor" }
    racing = [
      admin.new_call(Server.experts.add(nadia)),
      eve.new_call(Server.experts.add(ExpertDetails { ..nadia, position })),
    ]

    simulate(only: [], () => {
      replies = tasks.map_index(racing.size, i => racing[i].send())
      expect replies.count(reply => reply.status() == 200) == 1
      expect replies.count(reply => reply.contains(reason)) == 1
      expect stored_rows("experts").size == 1
    })
  })
}

test "either of two entries that an earlier build saved for one expert can still be edited" {
  var db = State {}
  nadia = ExpertDetails { ..bee_expert("Nadia", []), name: "Nadia Okafor" }
  save(edit db, "one", nadia)
  db.experts.put("two", find(db, "one"))

  id = each("one", "two")
  save(edit db, id, ExpertDetails { ..nadia, subjects: Picks { added: ["Ants"] } })
  expect find(db, id).covers("Ants")
  save(edit db, id, ExpertDetails { ..nadia, position: "Vet" })
  expect save(edit db, id, nadia) fails e and e.message == "Nadia Okafor is already on the list."
}

// ## Through the page

fn enter_expert(editor: TestClient, name: Str, position: Str) -> BrowserTab {
  tab = editor.open_tab("/experts/new")
  tab.type("Name", name)
  tab.type("Position (optional)", position)
  tab.type("Subjects", "Pollinators,")
  pick(tab, "Relies on", "Forty Meadows field count")
  tab.type("Phone", "555 0100")
  tab
}

fn positions_shown(tab: BrowserTab) -> List<Text> { tab.texts(css(".namesakes small")) }

test "a namesake is added once that's confirmed, and can't take the other's position"
    with test_tabs {
  play(() => {
    editor = editor_with_sample()
    tab = enter_expert(editor, "Victor Shaw", "Beekeeper")
    for _ in 0..2 {
      tab.click("Add expert")
      expect positions_shown(tab) == ["Neurologist, on sabbatical"]
      expect editor.send(Server.experts.list()).size == 10
    }

    tab.click("This is a different person")
    tab.click("Add expert")
    expect tab.texts(css("hgroup > *")) == ["Victor Shaw", "Beekeeper"]
    expect tab.texts(css(".badges .badge")) == ["Pollinators"]
    expect tab.texts(css("[aria-label='What they rely on'] li")) == ["Forty Meadows field count"]
    expect tab.texts(css(".contact li")) == ["555 0100"]
    expect editor.send(Server.experts.list()).size == 11

    tab.click("Edit")
    tab.type("Phone", "555 0199")
    tab.click("Save")
    expect tab.texts(css(".contact li")) == ["555 0199"]
    tab.click("Edit")
    tab.type("Position (optional)", "neurologist, on sabbatical")
    tab.click("Save")
    expect tab.is_visible("Victor Shaw (Neurologist, on sabbatical) is already on the list.")
    tab.type("Position (optional)", "Retired beekeeper")
    tab.click("Save")
    expect tab.texts(css("hgroup > *")) == ["Victor Shaw", "Retired beekeeper"]
  })
}

test "renaming an expert to another's name is stopped until that's confirmed" with test_tabs {
  is_confirmed = each(false, true)
  play(() => {
    editor = editor_with_sample()
    tab = editor.open_tab("/experts/{expert_id(editor, "Lowe")}/edit")
    tab.set_allowed(:dialogs, true)
    tab.type("Name", "Priya Nair")
    tab.click("Save")
    expect positions_shown(tab) == ["Policy director, Classrooms First"]
    if is_confirmed { tab.click("This is a different person") }
    tab.click(if is_confirmed { "Save" } else { "Cancel" })
    expect tab.texts(css("h1")) == [if is_confirmed { "Priya Nair" } else { "Hannah Lowe" }]
  })
}

test "a confirmation isn't carried over to another name" with test_tabs {
  play(() => {
    tab = enter_expert(editor_with_sample(), "Victor Shaw", "Beekeeper")
    tab.click("Add expert")
    tab.click("This is a different person")
    tab.type("Name", "Priya Nair")
    expect positions_shown(tab).is_empty()
    tab.click("Add expert")
    expect positions_shown(tab) == ["Policy director, Classrooms First"]
    expect not tab.is_checked("This is a different person")
  })
}

test "an editor whose form is overtaken by another's is told who is listed" with test_tabs {
  play(() => {
    editors = [editor_with_sample(), invited("eve", :editor).0]
    tabs = editors.map(editor => enter_expert(editor, "Nadia Okafor", ""))
    tabs[0].set_network(:late_request(1s))
    for tab in tabs { tab.click("Add expert") }
    expect becomes_true(10s, () => {
      tabs.count(tab => tab.is_visible("Nadia Okafor is already on the list.")) == 1
    })

    expect editors[0].send(Server.experts.list()).size == 11
  })
}
