import calls { Seen }
import server/scenarios { Checkpoint, checkpoint, set_peer, wait }
import ./account { joined }
import ./claims { add_claim }
import ./main { play }
import ./people { invited }
import ./requests { ask_for, grant }
import ./sample { editor_with_sample, expert_id }

fn mail_to(name: Str, since: Checkpoint) -> List<Text> {
  since.outgoing_calls("MAIL {name}@example.com").map(sent => Text(sent.body.trim()))
}

test "the editors hear of a request, and only its checker of the answer" with scenarios {
  play(() => {
    (admin, ann, _, _) =
      (editor_with_sample(), joined("ann"), joined("bo"), invited("eve", :editor))
    (since, claim_id) = (checkpoint(), add_claim(ann))
    id = ask_for(ann, claim_id, "Solheim")
    wait(20s)
    grant(admin, id)
    wait(20s)

    asked: Text =
      "ann would like to be introduced to Ingrid Solheim.\n\nhttps://app.example/requests"
    expect mail_to("admin", since) == [asked] and mail_to("eve", since) == [asked]
    news = "Your request for an introduction to Ingrid Solheim was granted."
    expect mail_to("ann", since) == ["{news}\n\nhttps://app.example/claims/{claim_id}"]
    expect mail_to("bo", since).is_empty()
    for secret in ["solheim@experts.example", "Teens need sleep"] {
      expect since.places_reached(secret).is_empty()
    }
  })
}

test "an editor isn't mailed about what they did themselves" with scenarios {
  play(() => {
    (admin, since) = (editor_with_sample(), checkpoint())
    grant(admin, ask_for(admin, add_claim(admin), "Solheim"))
    wait(20s)
    expect mail_to("admin", since).is_empty()
  })
}

test "mail has no note in it, and none goes to an editor who has left or hasn't joined"
    with scenarios {
  play(() => {
    (admin, ann, (_, eve_id)) = (editor_with_sample(), joined("ann"), invited("eve", :editor))
    admin.send(Server.people.set_disabled(eve_id, true))
    admin.send(Server.people.invite("fay", "fay@example.com", :editor))
    wait(20s)

    since = checkpoint()
    id = ann.send(Server.requests.ask(add_claim(ann), expert_id(ann, "Solheim"), "For the cover."))
    wait(20s)
    admin.send(Server.requests.decide(id, :refused, "She's suing us."))
    wait(20s)

    expect mail_to("admin", since).size == 1
    expect mail_to("ann", since) is [answer] and answer.contains("was refused.")
    expect mail_to("eve", since).is_empty() and mail_to("fay", since).is_empty()
    for note in ["For the cover", "suing us"] { expect since.places_reached(note).is_empty() }
  })
}

test "an editor who is demoted while the relay is down isn't then told of a request"
    with scenarios {
  play(() => {
    (admin, ann, (_, eve_id)) = (editor_with_sample(), joined("ann"), invited("eve", :editor))
    set_peer("smtp", :down)
    _ = ask_for(ann, add_claim(ann), "Solheim")
    admin.send(Server.people.set_role(eve_id, :checker))

    since = checkpoint()
    set_peer("smtp", :ok)
    wait(15m)
    expect mail_to("admin", since).size == 1 and mail_to("eve", since).is_empty()
  })
}

test "asking and withdrawing over and over doesn't flood an editor with mail" with scenarios {
  set_time_limit(2m)
  play(() => {
    (_, ann, bo) = (editor_with_sample(), joined("ann"), joined("bo"))
    (claim_id, since) = (add_claim(ann), checkpoint())
    for _ in 0..105 {
      id = ask_for(ann, claim_id, "Solheim")
      wait(2s)
      ann.send(Server.requests.withdraw(id))
    }

    expect mail_to("admin", since).size == 100

    // Nobody else's mail is held up, and a request that stays is announced in the end.
    _ = (ask_for(ann, claim_id, "Boateng"), ask_for(bo, add_claim(bo), "Boateng"))
    wait(20s)
    expect mail_to("admin", since)[100..] is [bos] and bos.starts_with("bo would like")
    wait(30m)
    expect mail_to("admin", since)[101..] is [anns] and anns.starts_with("ann would like")
  })
}

type Round = withdrawing | closing | starting_afresh

test "however a checker repeats a request, each editor gets a hundred mails at most"
    with scenarios {
  set_time_limit(2m)
  play(() => {
    (_, ann, _) = (editor_with_sample(), joined("ann"), invited("eve", :editor))
    (experts, since) = ([expert_id(ann, "Solheim"), expert_id(ann, "Boateng")], checkpoint())
    var claim_id = add_claim(ann)
    for i in 0..105 {
      id = ann.send(Server.requests.ask(claim_id, experts[i % 2], ""))
      wait(2s)
      match Round.all[i % 3] {
        :withdrawing => ann.send(Server.requests.withdraw(id))
        :closing => {
          ann.send(
            Server.claims.close(
              Seen.of(ann.send(Server.claims.one(claim_id)).saved),
              :unsettled,
              "",
            )
          )
          ann.send(Server.claims.reopen(Seen.of(ann.send(Server.claims.one(claim_id)).saved)))
        }
        :starting_afresh => { claim_id = add_claim(ann) }
      }
    }

    expect mail_to("admin", since).size == 100 and mail_to("eve", since).size == 100
  })
}

test "tries that the relay refuses don't use up a checker's share of the mail" with scenarios {
  set_time_limit(2m)
  play(() => {
    (_, ann) = (editor_with_sample(), joined("ann"))
    set_peer("smtp", :down)
    for _ in 0..60 { _ = ask_for(ann, add_claim(ann), "Solheim") }
    wait(3h)

    since = checkpoint()
    set_peer("smtp", :ok)
    wait(20m)
    expect mail_to("admin", since).size == 60
  })
}
