import calls { Seen }
import tasks
import test_tabs
import server/scenarios { TestClient, kill, start, stored_rows }
import ./account { joined, signed_in }
import ./claims { add_claim, change_claim, seen_claim }
import ./experts { change_expert }
import ./introductions
import ./main { play }
import ./people { invited }
import ./sample { editor_with_sample, expert_id, source_id }
import ./sources { set_links }

with scenarios

// Asks for an introduction to one of the sample's experts.
pub fn ask_for(checker: TestClient, claim_id: Str, surname: Str) -> Text {
  checker.send(Server.requests.ask(claim_id, expert_id(checker, surname), ""))
}

pub fn grant(editor: TestClient, id: Str) { editor.send(Server.requests.decide(id, :granted, "")) }

pub fn refuse(editor: TestClient, id: Str) {
  editor.send(Server.requests.decide(id, :refused, "Too busy."))
}

fn email_of(client: TestClient, surname: Str) -> Text? {
  contact = try client.send(Server.experts.profile(expert_id(client, surname))).contact
  contact.email
}

test "only a willing, independent expert on the subject can be asked for" {
  play(() => {
    (_, ann) = (editor_with_sample(), joined("ann"))
    claim_id = add_claim(ann)
    for (surname, reason) in [
      ("Reyes", "Tomás Reyes shares a source with Miriam Adler"),
      ("Adler", "isn't independent"),
      ("Lowe", "There's no telling whether Hannah Lowe"),
      ("Shaw", "Victor Shaw isn't taking requests now."),
      ("Tanaka", "Emi Tanaka isn't listed under Sleep."),
    ] {
      expect ask_for(ann, claim_id, surname) fails e and e.message.contains(reason)
    }

    expect stored_rows("requests").is_empty()
  })
}

test "a request can't be made twice, and only its checker makes or withdraws it" {
  play(() => {
    (editor, ann, bo) = (editor_with_sample(), joined("ann"), joined("bo"))
    claim_id = add_claim(ann)
    id = ask_for(ann, claim_id, "Solheim")
    expect ask_for(ann, claim_id, "Solheim") fails e and e.message.contains("already asked")
    expect ask_for(bo, claim_id, "Boateng") fails e and e.kind is :not_found
    expect ask_for(editor, claim_id, "Boateng") fails e and e.kind is :forbidden
    expect bo.send(Server.requests.withdraw(id)) fails e and e.kind is :not_found
    expect editor.send(Server.requests.withdraw(id)) fails e and e.kind is :forbidden

    ann.send(Server.requests.withdraw(id))
    expect ask_for(ann, claim_id, "Solheim") != id
  })
}

test "a request fixes its claim's question, and keeps the claim and the expert from being deleted" {
  play(() => {
    (editor, ann) = (editor_with_sample(), joined("ann"))
    (id, solheim) = (add_claim(ann), expert_id(ann, "Solheim"))
    _ = ask_for(ann, id, "Solheim")
    reason = "An editor has been asked about this claim"
    expect change_claim(ann, id, it => { it.statement = "No." }) fails e
      and e.message.contains(reason)
    expect change_claim(ann, id, it => { it.subject = "Farming" }) fails e
      and e.message.contains(reason)
    expect change_claim(ann, id, it => { it.consulted_id = solheim }) fails e
      and e.message.contains(reason)
    change_claim(ann, id, it => { it.story = "Early Risers" })

    saved = ann.send(Server.claims.one(id)).saved
    expect ann.send(Server.claims.delete(Seen.of(saved))) fails e and e.message.contains(reason)
    card = editor.send(Server.experts.profile(solheim)).card
    expect editor.send(Server.experts.delete(Seen.of(card))) fails e
      and e.message.contains("can't be deleted")
  })
}

test "a checker can have a hundred requests waiting, but can't fill the editors' queue" {
  set_time_limit(2m)
  play(() => {
    (editor, ann, bo) = (editor_with_sample(), joined("ann"), joined("bo"))
    ids = List.filled_by(100, _ => ask_for(ann, add_claim(ann), "Solheim"))
    claim_id = add_claim(ann)
    expect ask_for(ann, claim_id, "Solheim") fails e and e.message.contains("100 requests waiting")
    _ = ask_for(bo, add_claim(bo), "Solheim")

    // An answer or a withdrawal makes room for one more.
    grant(editor, ids[0])
    _ = ask_for(ann, claim_id, "Solheim")
    expect ask_for(ann, claim_id, "Boateng") fails e and e.message.contains("100 requests waiting")
    ann.send(Server.requests.withdraw(ids[1]))
    _ = ask_for(ann, claim_id, "Boateng")
    expect editor.send(Server.introductions.waiting()).size == 101
  })
}

// ## Decisions

test "a grant shows one expert's details to one checker, even after a restart" {
  play(() => {
    (editor, ann, bo) = (editor_with_sample(), joined("ann"), joined("bo"))
    (anns, bos) = (ask_for(ann, add_claim(ann), "Solheim"), ask_for(bo, add_claim(bo), "Solheim"))
    expect grant(ann, anns) fails e and e.kind is :forbidden
    expect email_of(ann, "Solheim") is none

    grant(editor, anns)
    kill()
    start([])
    expect email_of(ann, "Solheim") == "solheim@experts.example"
    expect email_of(ann, "Boateng") is none and email_of(ann, "Adler") is none
    expect email_of(bo, "Solheim") is none
    refuse(editor, bos)
    expect email_of(bo, "Solheim") is none
  })
}

test "a decision is final, but a checker who was refused can ask again" {
  play(() => {
    (editor, ann) = (editor_with_sample(), joined("ann"))
    claim_id = add_claim(ann)
    id = ask_for(ann, claim_id, "Solheim")
    refuse(editor, id)
    expect grant(editor, id) fails e and e.message == "Admin has already refused that request."
    expect ann.send(Server.requests.withdraw(id)) fails e and e.message.contains("already refused")
    grant(editor, ask_for(ann, claim_id, "Solheim"))
    expect ask_for(ann, claim_id, "Solheim") fails e and e.message.contains("already asked")
  })
}

test "a request can't be granted once the two experts' sources have come to meet" {
  play(() => {
    (editor, ann) = (editor_with_sample(), joined("ann"))
    id = ask_for(ann, add_claim(ann), "Solheim")
    set_links(editor, source_id(editor, "Polar"), [source_id(editor, "Council")])
    expect grant(editor, id) fails e and e.message.contains("shares a source with Miriam Adler")
    refuse(editor, id)
  })
}

test "an expert who stops being willing is no longer introduced, and their details are hidden" {
  play(() => {
    (editor, ann) = (editor_with_sample(), joined("ann"))
    grant(editor, ask_for(ann, add_claim(ann), "Solheim"))
    later = ask_for(ann, add_claim(ann), "Solheim")
    change_expert(editor, expert_id(editor, "Solheim"), it => { it.is_willing = false })
    expect email_of(ann, "Solheim") is none
    expect grant(editor, later) fails e and e.message == "Ingrid Solheim isn't taking requests now."
  })
}

test "an editor who is demoted loses the contact details and the claims that they could read" {
  play(() => {
    (admin, ann, (eve, eve_id)) = (editor_with_sample(), joined("ann"), invited("eve", :editor))
    claim_id = add_claim(ann)
    grant(eve, ask_for(ann, claim_id, "Solheim"))
    expect email_of(eve, "Solheim") == "solheim@experts.example"

    admin.send(Server.people.set_role(eve_id, :checker))
    expect email_of(eve, "Solheim") is none
    expect eve.send(Server.claims.one(claim_id)) fails e and e.kind is :not_found
    expect email_of(ann, "Solheim") == "solheim@experts.example"
  })
}

test "disabling a checker leaves her grants standing, and her requests can still be refused" {
  play(() => {
    (editor, (ann, ann_id)) = (editor_with_sample(), invited("ann"))
    claim_id = add_claim(ann)
    grant(editor, ask_for(ann, claim_id, "Solheim"))
    waiting = ask_for(ann, claim_id, "Boateng")
    editor.send(Server.people.set_disabled(ann_id, true))
    expect grant(editor, waiting) fails e and e.message.contains("account is disabled")
    refuse(editor, waiting)

    editor.send(Server.people.set_disabled(ann_id, false))
    back = signed_in("ann")
    expect email_of(back, "Solheim") == "solheim@experts.example"
    expect email_of(back, "Boateng") is none
  })
}

test "a grant that an editor gave themselves shows nothing once they're demoted" with test_tabs {
  play(() => {
    (admin, (eve, eve_id)) = (editor_with_sample(), invited("eve", :editor))
    claim_id = add_claim(eve)
    grant(eve, ask_for(eve, claim_id, "Solheim"))
    grant(admin, ask_for(eve, claim_id, "Boateng"))
    expect email_of(eve, "Solheim") == "solheim@experts.example"

    admin.send(Server.people.set_role(eve_id, :checker))
    expect email_of(eve, "Solheim") is none
      and email_of(eve, "Boateng") == "boateng@experts.example"
    screen = eve.open_tab("/claims/{claim_id}").screen()
    expect screen.contains("You granted this yourself") and not screen.contains("solheim@")

    grant(admin, ask_for(eve, add_claim(eve), "Solheim"))
    expect email_of(eve, "Solheim") == "solheim@experts.example"
  })
}

// ## Races and crashes

test "of a grant, a refusal and a withdrawal at once, exactly one takes effect" {
  play(() => {
    (editor, ann, (eve, _)) = (editor_with_sample(), joined("ann"), invited("eve", :editor))
    id = ask_for(ann, add_claim(ann), "Solheim")
    racing = [
      editor.new_call(Server.requests.decide(id, :granted, "")),
      eve.new_call(Server.requests.decide(id, :refused, "No.")),
      ann.new_call(Server.requests.withdraw(id)),
    ]

    simulate(only: [], () => {
      statuses = tasks.map_index(racing.size, i => racing[i].send().status())
      expect statuses.count(status => status == 200) == 1 and statuses.all(status => status < 500)
      expect (email_of(ann, "Solheim") is not none) == (statuses[0] == 200)
    })
  })
}

type Act = granting | refusing | closing | linking

// The store makes one change at a time, so these are all the ways that such a race can go.
test "a grant, a refusal, a finding and a new link are each answered rightly in any order" {
  var left = List.filled_by(4, i => Act.all[i]), order = List<Act>()
  for position in [each(0..4), each(0..3), each(0..2), 0] { order.push(left.remove(position)) }

  play(() => {
    (editor, ann) = (editor_with_sample(), joined("ann"))
    claim_id = add_claim(ann)
    id = ask_for(ann, claim_id, "Solheim")
    seen = seen_claim(ann, claim_id)
    var answer: Answer? = none, is_closed = false
    for act in order {
      match act {
        :granting => if order[0] == act {
          grant(editor, id)
          answer = :granted
        } else {
          expect grant(editor, id) fails e and e.kind is :invalid | :not_found
        }
        :refusing => if answer is none and not is_closed {
          refuse(editor, id)
          answer = :refused
        } else {
          expect refuse(editor, id) fails e and e.kind is :invalid | :not_found
        }
        :closing => {
          ann.send(Server.claims.close(seen, :confirmed, ""))
          is_closed = true
        }
        :linking => set_links(editor, source_id(editor, "Polar"), [source_id(editor, "Council")])
      }
    }

    shown = ann.send(Server.introductions.for_claim(claim_id)).first()
    expect (shown is none) == (answer is none) and shown?.decision?.answer == answer
    expect (email_of(ann, "Solheim") is not none) == (answer == :granted)
  })
}

test "a request is saved once, even if the server crashes or its disk fails" {
  play(() => {
    (editor, ann) = (editor_with_sample(), joined("ann"))
    asking = Server.requests.ask(add_claim(ann), expert_id(ann, "Solheim"), "")
    same_call = ann.with_header("idempotency-key", "first-request")
    _ = simulate(() => same_call.post_call(asking))
    id = same_call.send(asking)
    expect editor.send(Server.introductions.waiting()).map(card => card.id) == [id]
  })
}
