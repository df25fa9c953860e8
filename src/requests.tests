import calls { Seen }
import server/scenarios { TestClient, stored_rows }
import ./account { joined }
import ./claims { add_claim, change_claim }
import ./main { play }
import ./sample { editor_with_sample, expert_id }

with scenarios

// Asks for an introduction to one of the sample's experts.
pub fn ask_for(checker: TestClient, claim_id: Str, surname: Str) -> Text {
  checker.send(Server.requests.ask(claim_id, expert_id(checker, surname), ""))
}

test "only a willing, independent expert on the subject can be asked for" {
  play(() => {
    (_, ann) = (editor_with_sample(), joined("ann"))
    claim_id = add_claim(ann)
    for (surname, reason) in [
      ("Reyes", "Tomás Reyes shares a source with Miriam Adler"),
      ("Adler", "isn't independent"),
      ("Lowe", "There's no telling whether Hannah Lowe"),
      ("Shaw", "Victor Shaw isn't taking requests now."),
      ("Tanaka", "Emi Tanaka isn't listed under Sleep."),
    ] {
      expect ask_for(ann, claim_id, surname) fails e and e.message.contains(reason)
    }

    expect stored_rows("requests").is_empty()
  })
}

test "a request can't be made twice, and only its checker makes or withdraws it" {
  play(() => {
    (editor, ann, bo) = (editor_with_sample(), joined("ann"), joined("bo"))
    claim_id = add_claim(ann)
    id = ask_for(ann, claim_id, "Solheim")
    expect ask_for(ann, claim_id, "Solheim") fails e and e.message.contains("already asked")
    expect ask_for(bo, claim_id, "Boateng") fails e and e.kind is :not_found
    expect ask_for(editor, claim_id, "Boateng") fails e and e.kind is :forbidden
    expect bo.send(Server.requests.withdraw(id)) fails e and e.kind is :not_found
    expect editor.send(Server.requests.withdraw(id)) fails e and e.kind is :forbidden

    ann.send(Server.requests.withdraw(id))
    expect ask_for(ann, claim_id, "Solheim") != id
  })
}

test "a request fixes its claim's question, and keeps the claim and the expert from being deleted" {
  play(() => {
    (editor, ann) = (editor_with_sample(), joined("ann"))
    (id, solheim) = (add_claim(ann), expert_id(ann, "Solheim"))
    _ = ask_for(ann, id, "Solheim")
    reason = "An editor has been asked about this claim"
    expect change_claim(ann, id, it => { it.statement = "No." }) fails e
      and e.message.contains(reason)
    expect change_claim(ann, id, it => { it.subject = "Farming" }) fails e
      and e.message.contains(reason)
    expect change_claim(ann, id, it => { it.consulted_id = solheim }) fails e
      and e.message.contains(reason)
    change_claim(ann, id, it => { it.story = "Early Risers" })

    saved = ann.send(Server.claims.one(id)).saved
    expect ann.send(Server.claims.delete(Seen.of(saved))) fails e and e.message.contains(reason)
    card = editor.send(Server.experts.profile(solheim)).card
    expect editor.send(Server.experts.delete(Seen.of(card))) fails e
      and e.message.contains("can't be deleted")
  })
}
