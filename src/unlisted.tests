import calls { Seen }
import test_tabs { BrowserTab, css }
import server/scenarios { TestClient, becomes_true }
import ./account { joined }
import ./claims { ClaimDetails, add_claim, change_claim, close_claim, reopen_claim }
import ./controls { pick }
import ./experts
import ./main { play }
import ./requests { ask_for }
import ./reviews { trace_with }
import ./sample { editor_with_sample, expert_id, source_id }
import ./sources { add_study }
import ./suggestions { names_under }

with scenarios

pub fn whitlock_claim(client: TestClient, name: Str = "Dana Whitlock") -> ClaimDetails {
  ClaimDetails {
    statement: "Later starts raise grades.",
    consulted_id: none,
    unlisted: UnlistedDetails {
      name,
      position: "School superintendent",
      relies_on: Picks { saved: [source_id(client, "Later Bells")] },
      note: "Also quoted a time-use survey.",
    },
    subject: "Sleep",
    story: "",
    due: none,
  }
}

pub fn add_whitlock(checker: TestClient, name: Str = "Dana Whitlock") -> Text {
  checker.send(Server.claims.add(whitlock_claim(checker, name)))
}

pub fn change_person(checker: TestClient, id: Str, change: fn(edit UnlistedDetails)) {
  change_claim(checker, id, it => {
    if edit it.unlisted is some(person) { change(edit person) }
  })
}

pub fn person_on(client: TestClient, id: Str) -> UnlistedCard {
  :unlisted(person) = client.send(Server.claims.one(id)).consulted else panic("they're listed")
  person
}

test "until an unlisted person is traced, nobody is independent or can be asked for"
    with test_tabs {
  play(() => {
    (editor, ann) = (editor_with_sample(), joined("ann"))
    id = add_whitlock(ann)
    tab = ann.open_tab("/")
    expect tab.texts(css(".claims .badge")) == ["Waiting to be traced"]
    expect tab.is_visible("First source: Dana Whitlock")

    tab.click("Later starts raise grades.")
    expect tab.texts(css(".unlisted .badge")) == ["Waiting to be traced"]
    expect tab.texts(css("h2")) == ["Independent (0)", "Set aside (3)", "Not yet traced (3)"]
    expect names_under(tab, "Set aside") == ["Miriam Adler", "Priya Nair", "Tomás Reyes"]
    bells = "Later Bells study (2019)"
    expect tab.texts(css(".meeting a")) == [bells, bells, "Northfield Teen Sleep Cohort"]
    expect tab.texts(css(".connection ol:first-child li")).count(it => it == "Dana Whitlock") == 3
    expect names_under(tab, "Not yet traced") == ["Hannah Lowe", "Ingrid Solheim", "Kwame Boateng"]
    expect ask_for(ann, id, "Solheim") fails e
      and e.message == "This claim takes no requests until an editor has traced Dana Whitlock."
    expect editor.send(Server.experts.list()).size == 10
  })
}

test "a claim has one first source, who needs only a name, and whose sources are listed ones" {
  play(() => {
    (_, ann) = (editor_with_sample(), joined("ann"))
    (id, adler) = (add_whitlock(ann), expert_id(ann, "Adler"))
    expect change_claim(ann, id, it => { it.consulted_id = adler }) fails e
      and e.message == "A claim has just one first source."
    expect change_claim(ann, id, it => { it.unlisted = none }) fails e and e.kind is :invalid
    expect change_person(ann, id, it => it.relies_on.added.push("gone")) fails e
      and e.message.contains("has been deleted")

    change_person(ann, id, it => {
      it = UnlistedDetails { ..it, name: "Dana", position: "", note: "" }
      it.relies_on.choose([])
    })

    expect person_on(ann, id).name == "Dana"
    expect ann.send(Server.suggestions.for_claim(id)).untraced.size == 6
  })
}

test "a source that an unlisted person relies on stays, and only an editor sees why"
    with test_tabs {
  is_closed = each(false, true)
  play(() => {
    (editor, ann, bo) = (editor_with_sample(), joined("ann"), joined("bo"))
    (id, audit) = (add_whitlock(ann), add_study(editor, "Audit"))
    listed = bo.send(Server.sources.list())
    change_person(ann, id, it => it.relies_on.added.push(audit))
    if is_closed { close_claim(ann, id) }

    deleting = Server.sources.delete(Seen.of(editor.send(Server.sources.profile(audit)).saved))
    expect editor.send(deleting) fails e and e.message.contains("still relied on")
    (desk, tab) = (editor.open_tab("/sources/{audit}"), bo.open_tab("/sources/{audit}"))
    expect desk.texts(css(".claims small")) == ["First source: Dana Whitlock · Checker: ann"]
    expect desk.is_visible("Later starts raise grades.") and not desk.is_visible("Delete")
    expect tab.is_visible("Nobody does.") and not tab.is_visible("Claims that hold it")
    expect bo.send(Server.sources.list()) == listed

    if is_closed { reopen_claim(ann, id) }
    change_person(ann, id, it => it.relies_on.choose([]))
    editor.send(deleting)
  })
}

// ## The form

pub const unlisted_switch = "My first source isn't on the list"

fn fill_in_whitlock(checker: TestClient, name: Str = "Dana Whitlock") -> BrowserTab {
  tab = checker.open_tab("/claims/new")
  tab.type("The claim", "Later starts raise grades.")
  tab.click(unlisted_switch)
  tab.type("Name", name)
  tab.type("Position (optional)", "School superintendent")
  pick(tab, "Relies on", "Later Bells study (2019)")
  tab.type("What else they cited (optional)", "Also quoted a time-use survey.")
  tab.type("Subject", "Sleep")
  tab
}

fn details_at(checker: TestClient, tab: BrowserTab) -> ClaimDetails {
  id = tab.address().strip_prefix("/claims/") else panic("that's no claim's address")
  checker.send(Server.claims.one(id)).saved.details
}

test "a checker enters an unlisted person, and switches to a listed one and back" with test_tabs {
  play(() => {
    (_, ann) = (editor_with_sample(), joined("ann"))
    tab = fill_in_whitlock(ann)
    expect tab.count(css(".namesakes")) == 0
    tab.click("Find a second source")
    expect details_at(ann, tab) == whitlock_claim(ann) and tab.is_visible("Waiting to be traced")

    tab.click("Edit")
    tab.click(unlisted_switch)
    tab.type("Expert already consulted", "adler")
    tab.click(css("[role=option]"))
    tab.click("Save")
    expect names_under(tab, "Independent") == ["Ingrid Solheim", "Kwame Boateng"]

    tab.click("Edit")
    expect tab.value("Expert already consulted").starts_with("Miriam Adler")
    tab.click(unlisted_switch)
    tab.type("Name", "Dana")
    tab.click("Save")
    expect details_at(ann, tab).unlisted
      == UnlistedDetails { name: "Dana", position: "", relies_on: Picks {}, note: "" }
  })
}

test "the form shows a listed expert of the same name, who may be picked instead" with test_tabs {
  is_picked = each(false, true)
  play(() => {
    (_, ann) = (editor_with_sample(), joined("ann"))
    tab = fill_in_whitlock(ann, "ingrid  solheim")
    expect tab.texts(css(".namesakes small")) == ["Chronobiologist, North Cape Institute"]
    if is_picked {
      tab.click("Pick Ingrid Solheim (Chronobiologist, North Cape Institute) instead")
      expect tab.value("Expert already consulted").starts_with("Ingrid Solheim")
    }

    tab.click("Find a second source")
    saved = details_at(ann, tab)
    if is_picked {
      expect saved.consulted_id == expert_id(ann, "Solheim") and saved.unlisted is none
    } else {
      expect saved == whitlock_claim(ann, "ingrid  solheim")
    }
  })
}

test "a form that's refused by the limit keeps what was entered, and saves once there's room"
    with test_tabs {
  set_time_limit(2m)
  play(() => {
    (editor, ann) = (editor_with_sample(), joined("ann"))
    details = whitlock_claim(ann, "Another")
    ids = List.filled_by(100, _ => ann.send(Server.claims.add(details)))
    tab = fill_in_whitlock(ann)
    tab.click("Find a second source")
    expect tab.screen().contains("You have 100 claims waiting to be traced.")
    trace_with(editor, ids[0], ["Bells"])
    tab.click("Find a second source")
    expect details_at(ann, tab) == whitlock_claim(ann)
  })
}

test "a story that's saved from an earlier screen doesn't undo an editor's tracing" with test_tabs {
  play(() => {
    (editor, ann) = (editor_with_sample(), joined("ann"))
    id = add_whitlock(ann)
    tab = ann.open_tab("/claims/{id}/edit")
    tab.type("Story (optional)", "May issue")
    trace_with(editor, id, ["Bells", "Diary"])
    expect becomes_true(15s, () => tab.screen().contains("National Time Diary Survey"))
    tab.click("Save")  // As in any form, the first press only says that the claim has changed.
    tab.click("Save")
    expect details_at(ann, tab).story == "May issue"
    expect names_under(tab, "Independent") == ["Ingrid Solheim"]
  })
}

test "a change to the person is dropped, and the story kept, if a request comes first"
    with test_tabs {
  (was_listed, name, is_switched) = (each(false, true), each("Dina", ""), each(false, true))
  play(() => {
    (editor, ann) = (editor_with_sample(), joined("ann"))
    id = if was_listed { add_claim(ann) } else { add_whitlock(ann) }
    if not was_listed { trace_with(editor, id, ["Bells"]) }
    before = ann.send(Server.claims.one(id))
    tab = ann.open_tab("/claims/{id}/edit")
    if was_listed { tab.click(unlisted_switch) }
    tab.type("Name", name)
    if is_switched { tab.click(unlisted_switch) }
    tab.type("Story (optional)", "May issue")
    _ = ask_for(ann, id, "Solheim")
    expect becomes_true(15s, () => not tab.is_visible("The claim"))

    tab.click("Save")
    expect details_at(ann, tab) == ClaimDetails { ..before.saved.details, story: "May issue" }
    expect ann.send(Server.claims.one(id)).consulted == before.consulted
    expect tab.screen().contains("wasn't kept") == not (was_listed and is_switched)
  })
}
