import test_tabs { css }
import server/scenarios { TestClient, becomes_true, wait }
import ./account { joined, signed_in }
import ./claims { add_claim, change_claim }
import ./experts { change_expert, set_sources }
import ./main { play }
import ./people { invited }
import ./requests { ask_for, grant, refuse }
import ./sample { editor_with_sample, expert_id, source_id }
import ./sources { set_links }
import ./suggestions { names_under }

with scenarios, test_tabs

test "a checker asks, the editor grants, and only then do the contact details appear" {
  play(() => {
    (editor, ann) = (editor_with_sample(), joined("ann"))
    tab = ann.open_tab("/claims/{add_claim(ann)}")
    tab.click("Request an introduction to Ingrid Solheim")
    tab.type("Note for the editor (optional)", "Ten minutes would do.")
    tab.click("Send request")
    expect tab.texts(css(".request .badge")) == ["Waiting"] and tab.count(css(".contact")) == 0
    expect not tab.is_visible("Request an introduction to Ingrid Solheim")
    expect not tab.is_visible("Grant ann's request for Ingrid Solheim")

    desk = editor.open_tab("/requests")
    expect desk.is_visible("Ten minutes would do.")
      and desk.is_visible("Independent of Miriam Adler")
    desk.click("Grant ann's request for Ingrid Solheim")
    expect desk.is_visible("No requests are waiting.") and desk.count(css("nav .badge")) == 0

    expect becomes_true(15s, () => tab.texts(css(".request .badge")) == ["Granted"])
    expect tab.texts(css(".contact li")) == [
      "solheim@experts.example",
      "+1 202 555 0103",
      "Email first, and mention the research desk.",
    ]
  })
}

test "a refusal needs a reason, which the checker reads" {
  play(() => {
    (editor, ann) = (editor_with_sample(), joined("ann"))
    claim_id = add_claim(ann)
    _ = ask_for(ann, claim_id, "Boateng")
    desk = editor.open_tab("/requests")
    desk.click("Refuse ann's request for Kwame Boateng")
    expect desk.is_visible("Tell the checker why.")
    desk.type("Note on ann's request for Kwame Boateng", "He's quoted in this issue.")
    desk.click("Refuse ann's request for Kwame Boateng")

    tab = ann.open_tab("/claims/{claim_id}")
    expect tab.is_visible("Refused") and tab.is_visible("He's quoted in this issue.")
    expect tab.count(css(".contact")) == 0
    expect tab.is_visible("Request an introduction to Kwame Boateng")
  })
}

test "the queue has the soonest due first, and a checker sees only their own part of it" {
  play(() => {
    (editor, ann, bo) = (editor_with_sample(), joined("ann"), joined("bo"))
    _ = ask_for(bo, add_claim(bo, "Undated"), "Solheim")
    for (statement, due) in [("Later", "2027-04-01"), ("Sooner", "2027-03-09")] {
      id = add_claim(ann, statement)
      change_claim(ann, id, it => { it.due = time.Date.parse(due) })
      _ = ask_for(ann, id, "Solheim")
    }

    (desk, tab) = (editor.open_tab("/requests"), bo.open_tab("/requests"))
    expect desk.texts(css(".statement")) == ["Sooner", "Later", "Undated"]
    expect tab.texts(css(".statement")) == ["Undated"]
    expect desk.texts(css("nav .badge")) == ["3"] and tab.texts(css("nav .badge")) == ["1"]
  })
}

test "a link that's recorded later is flagged on requests, whether granted or waiting" {
  play(() => {
    (editor, ann) = (editor_with_sample(), joined("ann"))
    claim_id = add_claim(ann)
    grant(editor, ask_for(ann, claim_id, "Solheim"))
    _ = ask_for(ann, add_claim(ann), "Solheim")
    set_links(editor, source_id(editor, "Polar"), [source_id(editor, "Later Bells")])

    warning = "No longer independent of Miriam Adler. Both trace back to Later Bells study (2019)."
    expect ann.open_tab("/claims/{claim_id}").texts(css(".standing")) == [warning]
    desk = editor.open_tab("/requests")
    expect desk.texts(css(".standing")) == [warning]
    expect desk.texts(css(".request button")) == ["Refuse"]
  })
}

test "a waiting request can only be refused once its expert has no sources" {
  play(() => {
    (editor, ann) = (editor_with_sample(), joined("ann"))
    claim_id = add_claim(ann)
    _ = ask_for(ann, claim_id, "Solheim")
    tab = ann.open_tab("/claims/{claim_id}")
    expect tab.has_text(css("[aria-label=Independent] .tile:first-child"), "Ingrid Solheim")
    expect tab.has_text(css("[aria-label=Independent] .tile:first-child"), "Already requested")

    set_sources(editor, expert_id(editor, "Solheim"), [])
    desk = editor.open_tab("/requests")
    expect desk.texts(css(".standing")) == ["No longer known to be independent of Miriam Adler"]
    expect desk.texts(css(".request button")) == ["Refuse"]
    tab.reload()
    expect names_under(tab, "Not yet traced") == ["Hannah Lowe", "Ingrid Solheim"]
  })
}

test "a request can be granted after its expert is taken off the claim's subject" {
  play(() => {
    (editor, ann) = (editor_with_sample(), joined("ann"))
    claim_id = add_claim(ann, "Frost kills.")
    change_claim(ann, claim_id, it => { it.subject = "Farming" })
    _ = ask_for(ann, claim_id, "Boateng")
    change_expert(editor, expert_id(editor, "Boateng"), it => it.subjects.choose(["Sleep"]))
    editor.open_tab("/requests").click("Grant ann's request for Kwame Boateng")

    tab = ann.open_tab("/")
    expect tab.texts(css(".claims .badge")) == ["Introduced"]
    tab.click("Frost kills.")
    expect tab.is_visible("boateng@experts.example")
  })
}

test "an editor whose grant is overtaken by a withdrawal is told so" {
  play(() => {
    (editor, ann) = (editor_with_sample(), joined("ann"))
    _ = ask_for(ann, add_claim(ann), "Solheim")
    (desk, tab) = (editor.open_tab("/requests"), ann.open_tab("/requests"))
    desk.set_network(:late_request(2s))
    desk.click("Grant ann's request for Ingrid Solheim")
    tab.click("Withdraw the request for Ingrid Solheim")
    expect becomes_true(10s, () => desk.has_text(css("body"), "That request has been withdrawn."))
  })
}

test "a request is made once, with no error, whatever the network does" {
  play(() => {
    (_, ann) = (editor_with_sample(), joined("ann"))
    tab = ann.open_tab("/claims/{add_claim(ann)}")
    tab.click("Request an introduction to Ingrid Solheim")
    tab.set_network(each(:lost_request(1), :lost_reply(1), :repeat(5s)))
    tab.click("Send request")
    wait(45s)
    expect tab.count(css(".request")) == 1 and not tab.screen().contains("already asked")
  })
}

test "decisions are listed with the latest first, twenty to a page" {
  play(() => {
    (editor, ann) = (editor_with_sample(), joined("ann"))
    oldest = ask_for(ann, add_claim(ann, "Asked first"), "Solheim")
    for number in 1..=21 {
      refuse(editor, ask_for(ann, add_claim(ann, "{number}"), "Solheim"))
    }

    grant(editor, oldest)

    tab = ann.open_tab("/requests")
    tab.click("Decided")
    shown = tab.texts(css(".statement"))
    expect shown.size == 20 and shown[0] == "Asked first" and shown[19] == "3"
    expect tab.count(css(".contact")) == 1
    tab.click("Older")
    expect tab.texts(css(".statement")) == ["2", "1"] and not tab.is_visible("Older")
  })
}

test "a decided request says who asked and who answered, and no other checker sees it" {
  play(() => {
    (editor, ann, bo) = (editor_with_sample(), joined("ann"), joined("bo"))
    claim_id = add_claim(ann)
    id = ask_for(ann, claim_id, "Solheim")
    wait(2h)
    grant(editor, id)
    wait(1h)
    tab = ann.open_tab("/claims/{claim_id}")
    expect tab.texts(css(".remark")) == ["ann asked · 3 hours ago", "Admin granted it · 1 hour ago"]

    expect bo.send(Server.introductions.decided(0)).cards.is_empty()
    expect bo.send(Server.introductions.for_claim(claim_id)) fails e and e.kind is :not_found
  })
}

test "a granted request says why its contact details have gone" {
  play(() => {
    (editor, ann) = (editor_with_sample(), joined("ann"))
    grant(editor, ask_for(ann, add_claim(ann), "Solheim"))
    change_expert(editor, expert_id(editor, "Solheim"), it => { it.is_willing = false })
    tab = ann.open_tab("/requests?pile=decided")
    expect tab.is_visible("Ingrid Solheim is no longer willing to be contacted.")
    expect tab.count(css(".contact")) == 0
  })
}

// ## Whose request it is

data Asker { client: TestClient, id: Text, claim_id: Text, request_id: Text }

// Each of two checkers who are named Ann asks for Ingrid Solheim.
fn two_anns() -> List<Asker> {
  ["ann", "ann2"].map(address => {
    (client, id) = invited(address, shown_as: "Ann")
    claim_id = add_claim(client)
    Asker { client, id, claim_id, request_id: ask_for(client, claim_id, "Solheim") }
  })
}

test "an editor sees each checker's address on their request, and no other checker is sent it" {
  play(() => {
    (editor, anns) = (editor_with_sample(), two_anns())
    tabs = anns.map(ann => ann.client.open_tab("/requests"))
    desk = editor.open_tab("/requests")
    expect desk.texts(css(".request .asker")) == ["ann@example.com", "ann2@example.com"]

    grant(editor, anns[1].request_id)
    wait(1s)
    refuse(editor, anns[0].request_id)
    desk.visit("/requests?pile=decided")
    expect desk.texts(css(".request .badge")) == ["Refused", "Granted"]
    expect desk.texts(css(".request .asker")) == ["ann@example.com", "ann2@example.com"]
    desk.visit("/claims/{anns[1].claim_id}")
    expect desk.texts(css(".request .asker")) == ["ann2@example.com"]

    for i, other in ["ann2@example.com", "ann@example.com"] {
      tabs[i].visit("/claims/{anns[i].claim_id}")
      expect desk.received_text().contains(other) and not tabs[i].received_text().contains(other)
    }
  })
}

test "a disabled checker's request stays, says so, and can't be granted until she's enabled" {
  play(() => {
    (editor, anns) = (editor_with_sample(), two_anns())
    earlier = editor.open_tab("/claims/{anns[1].claim_id}")
    earlier.set_network(:late_request(1s))
    earlier.click("Grant Ann's request for Ingrid Solheim")
    editor.send(Server.people.set_disabled(anns[1].id, true))
    refusal = "Ann's account is disabled, so this request can't be granted."
    expect becomes_true(10s, () => earlier.is_visible(refusal))

    desk = editor.open_tab("/requests", browser: "laptop")
    notice = "This checker's account is disabled, so the request can't be granted."
    expect desk.texts(css(".request button")) == ["Refuse", "Grant", "Refuse"]
    expect desk.texts(css(".request:last-child .alert")) == [notice]
    expect desk.count(css(".request .alert")) == 1

    editor.send(Server.people.set_disabled(anns[1].id, false))
    expect becomes_true(15s, () => not desk.is_visible(notice))
    desk.click(css(".request:last-child button", text: "Grant"))
    expect signed_in("ann2")
      .open_tab("/claims/{anns[1].claim_id}")
      .is_visible("solheim@experts.example")
  })
}
