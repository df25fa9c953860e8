import test_tabs { css }
import unicode
import server/scenarios { TestClient, becomes_true, wait }
import ./account { joined, signed_in }
import ./experts { ExpertDetails, bee_expert, change_expert }
import ./main { play }
import ./progress
import ./requests { ask_for, grant }
import ./sample { editor_with_sample, expert_id }
import ./sources { add_study }

with scenarios

// A claim about sleep, on which the sample's Miriam Adler has been consulted.
pub fn sleep_claim(client: TestClient, statement: Str = "Teens need sleep.") -> ClaimDetails {
  consulted_id = expert_id(client, "Adler")
  ClaimDetails { statement, consulted_id, subject: "Sleep", story: "", due: none }
}

pub fn add_claim(checker: TestClient, statement: Str = "Teens need sleep.") -> Text {
  checker.send(Server.claims.add(sleep_claim(checker, statement)))
}

pub fn change_claim(checker: TestClient, id: Str, change: fn(edit ClaimDetails)) {
  saved = checker.send(Server.claims.one(id)).saved.details
  var changed = copy saved
  change(edit changed)
  _ = checker.send(Server.claims.update(id, Edit.of(saved, changed)))
}

pub fn seen_claim(checker: TestClient, id: Str) -> Seen<SavedClaim> {
  Seen.of(checker.send(Server.claims.one(id)).saved)
}

pub fn close_claim(checker: TestClient, id: Str) {
  checker.send(Server.claims.close(seen_claim(checker, id), :confirmed, ""))
}

pub fn reopen_claim(checker: TestClient, id: Str) {
  checker.send(Server.claims.reopen(seen_claim(checker, id)))
}

test "a checker enters a claim, corrects it and deletes it" with test_tabs {
  play(() => {
    (_, tab) = (editor_with_sample(), joined("ann").open_tab("/"))
    tab.click("Check a claim")
    tab.type("The claim", "Teens need slep.")
    tab.type("Expert already consulted", "adler")
    tab.click(css("[role=option]"))
    tab.type("Subject", "Sleep")
    tab.type("Story (optional)", "Early Risers")
    tab.type("Due (optional)", "2027-02-20")
    tab.click("Find a second source")
    expect tab.is_visible("That date has already passed.")
    tab.type("Due (optional)", "2027-03-05")
    tab.click("Find a second source")

    tab.click("Edit")
    tab.type("The claim", "Teens need sleep.")
    tab.click("Save")
    tab.click("Claims")
    for text in ["Sleep · Early Risers", "First source: Miriam Adler", "Due Mar 5, 2027"] {
      expect tab.is_visible(text)
    }

    tab.click("Teens need sleep.")
    tab.click("Delete")
    tab.click("Delete claim")
    expect tab.is_visible("Enter a claim") and tab.count(css(".claims li")) == 0
  })
}

test "a claim whose date passes is marked, and can still be edited" with test_tabs {
  play(() => {
    (_, ann) = (editor_with_sample(), joined("ann"))
    id = add_claim(ann)
    change_claim(ann, id, it => { it.due = time.Date.parse("2027-03-01") })
    today = ann.open_tab("/")
    expect today.is_visible("Due Mar 1, 2027")
    today.close()
    wait(24h)
    expect ann.open_tab("/").is_visible("Was due Mar 1, 2027")
    change_claim(ann, id, it => { it.story = "Early Risers" })
  })
}

test "another checker can't open a claim, and an editor can read it but not change it"
    with test_tabs {
  play(() => {
    (editor, ann, bo) = (editor_with_sample(), joined("ann"), joined("bo"))
    id = add_claim(ann)
    deleting = Server.claims.delete(seen_claim(ann, id))
    expect bo.send(Server.progress.mine()).is_empty()
    expect bo.send(Server.claims.one(id)) fails e and e.kind is :not_found
    expect bo.send(deleting) fails e and e.kind is :not_found

    tab = editor.open_tab("/claims/{id}")
    expect tab.is_visible("Checker: ann") and not tab.is_visible("Edit")
    expect editor.send(deleting) fails e and e.kind is :forbidden
    expect change_claim(editor, id, it => { it.story = "Mine" }) fails e and e.kind is :forbidden
  })
}

test "the expert whom a claim names has to be on the list, and to stay there" {
  play(() => {
    (editor, ann) = (editor_with_sample(), joined("ann"))
    id = add_claim(ann)
    expect change_claim(ann, id, it => { it.consulted_id = "gone" }) fails e
      and e.message == "Choose an expert who is on the list."
    adler = ann.send(Server.experts.profile(expert_id(ann, "Adler"))).card
    expect editor.send(Server.experts.delete(Seen.of(adler))) fails e
      and e.message.contains("can't be deleted")
  })
}

test "a finding closes a claim and withdraws only its waiting requests" with test_tabs {
  play(() => {
    (editor, ann) = (editor_with_sample(), joined("ann"))
    id = add_claim(ann, "Naps help.")
    grant(editor, ask_for(ann, id, "Solheim"))
    _ = ask_for(ann, id, "Boateng")
    _ = ask_for(ann, add_claim(ann), "Boateng")

    tab = ann.open_tab("/claims/{id}")
    tab.click("Record a finding")
    tab.click("Needs correcting")
    tab.type("Note (optional)", "Only short ones.")
    tab.click("Close the claim")
    expect tab.is_visible("Only short ones.") and tab.texts(css(".request .badge")) == ["Granted"]
    expect not tab.is_visible("Request an introduction to Kwame Boateng")
    expect ask_for(ann, id, "Boateng") fails e and e.message.contains("This claim is closed")
    expect change_claim(ann, id, it => { it.story = "Naps" }) fails e
      and e.message.contains("closed")

    tab.click("Claims")
    expect tab.texts(css(".claims .badge")) == ["Waiting for an editor", "Needs correcting"]
    tab.click("Naps help.")
    tab.click("Reopen")
    tab.click("Reopen claim")
    expect tab.is_visible("Request an introduction to Kwame Boateng")
  })
}

test "a claim keeps a subject that no expert has any more, and only its own form offers that"
    with test_tabs {
  play(() => {
    (editor, ann) = (editor_with_sample(), joined("ann"))
    id = ann.send(Server.claims.add(ClaimDetails { ..sleep_claim(ann), subject: "Education" }))
    for surname in ["Adler", "Nair"] {
      change_expert(editor, expert_id(editor, surname), it => it.subjects.choose(["Sleep"]))
    }

    tab = ann.open_tab("/claims/new")
    expect tab.texts(css("option")) == ["Choose…", "Farming", "Pollinators", "Sleep"]
    tab.visit("/claims/{id}/edit")
    expect tab.texts(css("option")) == ["Choose…", "Farming", "Pollinators", "Sleep", "Education"]
    tab.type("Story (optional)", "May issue")
    tab.click("Save")
    expect tab.texts(css("header .kicker")) == ["Education · May issue"]
    expect tab.is_visible(
      "No willing expert on this subject is known to be independent of Miriam Adler."
    )
  })
}

test "a claim may have 500 characters and its story 100, however many bytes they take"
    with test_tabs {
  play(() => {
    (_, ann) = (editor_with_sample(), joined("ann"))
    tab = ann.open_tab("/claims/new")
    tab.type("Expert already consulted", "adler")
    tab.click(css("[role=option]"))
    tab.type("Subject", "Sleep")
    for (statement, story, refusal) in [
      (501, 100, some("Enter a claim of up to 500 characters.")),
      (500, 101, some("Keep this to 100 characters.")),
      (500, 100, none),
    ] {
      tab.type("The claim", "é".repeat(statement))
      tab.type("Story (optional)", "é".repeat(story))
      tab.click("Find a second source")
      expect tab.texts(css(".field-error")).first() == refusal
    }

    saved = ann.send(Server.progress.mine()).map(it => it.card.saved.details)
    expect saved.map(it => (it.statement, it.story)) == [("é".repeat(500), "é".repeat(100))]
  })
}

test "a day can still be chosen until it's over in every time zone" {
  (day, noon) = (time.Date.parse("2027-03-01"), time.parse("2027-03-02T12:00:00Z") else never)
  check_not_past(day, noon - 1s)
  expect check_not_past(day, noon) fails _
}

// Еж and Ёж are two names, but a search for either finds both.
test "every picker offers a whole name first, however many others contain it" with test_tabs {
  (before, after) = each(("А", ""), ("", " "))
  play(() => {
    editor = signed_in("admin")
    for name in List.filled_by(51, i => Text("{before}Ёж{after}{i}")) + [Text("Еж"), Text("Ёж")] {
      expert = ExpertDetails { ..bee_expert("Ada", [add_study(editor, name)]), name }
      _ = editor.send(Server.experts.add(expert))
    }

    for (address, field) in [
      ("/claims/new", "Expert already consulted"),
      ("/experts/new", "Relies on"),
    ] {
      tab = editor.open_tab(address)
      for name in ["Еж", "Ёж", "{before}Ёж{after}50"] {
        tab.type(field, unicode.lower(name))
        expect tab.texts(css("[role=option]")).first() == name
      }
    }
  })
}

// ## A request that's made while the claim is being edited

test "a claim's story is saved though a request has fixed its wording meanwhile" with test_tabs {
  play(() => {
    (_, ann) = (editor_with_sample(), joined("ann"))
    id = add_claim(ann, "Naps help.")
    (tab, other) = (ann.open_tab("/claims/{id}/edit"), ann.open_tab("/claims/{id}"))
    tab.type("The claim", "Naps help a lot.")
    tab.type("Story (optional)", "May issue")
    other.click("Request an introduction to Ingrid Solheim")
    other.click("Send request")
    expect becomes_true(15s, () => not tab.is_visible("The claim"))

    tab.click("Save")
    expect tab.texts(css("header hgroup > *")) == ["Sleep · May issue", "“Naps help.”"]
    expect tab.is_visible(
      "Your change to the wording wasn't kept, since an editor has been asked about this claim."
    )
  })
}

// Each part of the question may be left alone, changed, or left unfit to save. The request comes
// before Save, or else while that's on its way.
test "whatever was entered for a question that's now fixed, one Save keeps the story and date"
    with test_tabs {
  set_time_limit(5m)
  statement = each("Naps help.", "Naps help a lot.", "")
  subject = each("Sleep", "Farming", "")
  consulted = each("Miriam Adler", "Kwame Boateng", "Nobody")
  is_fit = statement != "" and subject != "" and consulted != "Nobody"
  is_overtaken = is_fit and each(false, true)
  play(() => {
    (_, ann) = (editor_with_sample(), joined("ann"))
    (id, before) = (add_claim(ann, "Naps help."), sleep_claim(ann, "Naps help."))
    tab = ann.open_tab("/claims/{id}/edit")
    tab.type("The claim", statement)
    tab.type("Subject", subject)
    tab.type("Expert already consulted", consulted)
    if consulted != "Nobody" { tab.click(css("[role=option]")) }
    tab.type("Story (optional)", "May issue")
    tab.type("Due (optional)", "2027-05-01")

    if is_overtaken {
      tab.set_network(:late_request(1s))
      tab.click("Save")
      _ = ask_for(ann, id, "Solheim")
    } else {
      _ = ask_for(ann, id, "Solheim")
      expect becomes_true(15s, () => not tab.is_visible("The claim"))
      tab.click("Save")
    }

    expect becomes_true(10s, () => tab.address() == "/claims/{id}")
    expect ann.send(Server.claims.one(id)).saved.details
      == ClaimDetails { ..before, story: "May issue", due: time.Date.parse("2027-05-01") }
    said = tab.texts(css("[data-kind=warning]")).join("")
    expect said.contains("wording") == (statement != "Naps help.")
    expect said.contains("subject") == (subject != "Sleep")
    expect said.contains("first expert") == (consulted == "Kwame Boateng")  // Nobody isn't a pick.
    expect not tab.screen().contains("only its story and date can change")
  })
}

test "a new wording is still saved if the request is withdrawn first" with test_tabs {
  play(() => {
    (_, ann) = (editor_with_sample(), joined("ann"))
    id = add_claim(ann, "Naps help.")
    tab = ann.open_tab("/claims/{id}/edit")
    tab.type("The claim", "Naps help a lot.")
    request_id = ask_for(ann, id, "Solheim")
    expect becomes_true(15s, () => not tab.is_visible("The claim"))
    ann.send(Server.requests.withdraw(request_id))
    expect becomes_true(15s, () => tab.is_visible("The claim"))
    tab.click("Save")
    expect tab.texts(css("h1")) == ["“Naps help a lot.”"] and not tab.screen().contains("kept")
  })
}

test "the story is saved though the other tab reworded the claim before asking" with test_tabs {
  statement = each("Naps help.", "Naps help a lot.")
  play(() => {
    (_, ann) = (editor_with_sample(), joined("ann"))
    id = add_claim(ann, "Naps help.")
    tab = ann.open_tab("/claims/{id}/edit")
    tab.type("The claim", statement)
    tab.type("Story (optional)", "May issue")
    change_claim(ann, id, it => { it.statement = "Naps may help." })
    _ = ask_for(ann, id, "Solheim")
    expect becomes_true(15s, () => not tab.is_visible("The claim"))

    tab.click("Save")  // As in any form, the first press only says that the claim has changed.
    tab.click("Save")
    expect tab.texts(css("header hgroup > *")) == ["Sleep · May issue", "“Naps may help.”"]
    expect tab.screen().contains("wasn't kept") == (statement != "Naps help.")
  })
}
