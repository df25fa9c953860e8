import server/scenarios { Checkpoint, checkpoint, set_peer, wait }
import ./account { joined }
import ./claims { add_claim, change_claim, close_claim, reopen_claim, seen_claim }
import ./experts { make_namesake }
import ./main { play }
import ./people { invited }
import ./requests { ask_for, grant, refuse }
import ./reviews { return_claim, trace_with }
import ./sample { editor_with_sample, expert_id }
import ./unlisted { add_whitlock, change_person }

fn mail_to(name: Str, since: Checkpoint) -> List<Text> {
  since.outgoing_calls("MAIL {name}@example.com").map(sent => Text(sent.body.trim()))
}

test "the editors hear of a request, and only its checker of the answer" with scenarios {
  play(() => {
    (admin, ann, _, _) =
      (editor_with_sample(), joined("ann"), joined("bo"), invited("eve", :editor))
    (since, claim_id) = (checkpoint(), add_claim(ann))
    id = ask_for(ann, claim_id, "Solheim")
    wait(20s)
    grant(admin, id)
    wait(20s)

    asked: Text =
      "ann would like to be introduced to Ingrid Solheim.\n\nhttps://app.example/requests"
    expect mail_to("admin", since) == [asked] and mail_to("eve", since) == [asked]
    news = "Your request for an introduction to Ingrid Solheim was granted."
    expect mail_to("ann", since) == ["{news}\n\nhttps://app.example/claims/{claim_id}"]
    expect mail_to("bo", since).is_empty()
    for secret in ["solheim@experts.example", "Teens need sleep"] {
      expect since.places_reached(secret).is_empty()
    }
  })
}

test "an editor isn't mailed about what they did themselves" with scenarios {
  play(() => {
    (admin, since) = (editor_with_sample(), checkpoint())
    grant(admin, ask_for(admin, add_claim(admin), "Solheim"))
    wait(20s)
    expect mail_to("admin", since).is_empty()
  })
}

test "mail has no note in it, and none goes to an editor who has left or hasn't joined"
    with scenarios {
  play(() => {
    (admin, ann, (_, eve_id)) = (editor_with_sample(), joined("ann"), invited("eve", :editor))
    admin.send(Server.people.set_disabled(eve_id, true))
    admin.send(Server.people.invite("fay", "fay@example.com", :editor))
    wait(20s)

    since = checkpoint()
    id = ann.send(Server.requests.ask(add_claim(ann), expert_id(ann, "Solheim"), "For the cover."))
    wait(20s)
    admin.send(Server.requests.decide(id, :refused, "She's suing us."))
    wait(20s)

    expect mail_to("admin", since).size == 1
    expect mail_to("ann", since) is [answer] and answer.contains("was refused.")
    expect mail_to("eve", since).is_empty() and mail_to("fay", since).is_empty()
    for note in ["For the cover", "suing us"] { expect since.places_reached(note).is_empty() }
  })
}

test "an editor who is demoted while the relay is down isn't then told of a request"
    with scenarios {
  play(() => {
    (admin, ann, (_, eve_id)) = (editor_with_sample(), joined("ann"), invited("eve", :editor))
    set_peer("smtp", :down)
    _ = ask_for(ann, add_claim(ann), "Solheim")
    admin.send(Server.people.set_role(eve_id, :checker))

    since = checkpoint()
    set_peer("smtp", :ok)
    wait(15m)
    expect mail_to("admin", since).size == 1 and mail_to("eve", since).is_empty()
  })
}

test "asking and withdrawing over and over doesn't flood an editor with mail" with scenarios {
  set_time_limit(2m)
  play(() => {
    (_, ann, bo) = (editor_with_sample(), joined("ann"), joined("bo"))
    (claim_id, since) = (add_claim(ann), checkpoint())
    for _ in 0..105 {
      id = ask_for(ann, claim_id, "Solheim")
      wait(2s)
      ann.send(Server.requests.withdraw(id))
    }

    expect mail_to("admin", since).size == 100

    // Nobody else's mail is held up, and a request that stays is announced in the end.
    _ = (ask_for(ann, claim_id, "Boateng"), ask_for(bo, add_claim(bo), "Boateng"))
    wait(20s)
    expect mail_to("admin", since)[100..] is [bos] and bos.starts_with("bo would like")
    wait(30m)
    expect mail_to("admin", since)[101..] is [anns] and anns.starts_with("ann would like")
  })
}

type Round = withdrawing | closing | starting_afresh

test "however a checker repeats a request, each editor gets a hundred mails at most"
    with scenarios {
  set_time_limit(2m)
  play(() => {
    (_, ann, _) = (editor_with_sample(), joined("ann"), invited("eve", :editor))
    (experts, since) = ([expert_id(ann, "Solheim"), expert_id(ann, "Boateng")], checkpoint())
    var claim_id = add_claim(ann)
    for i in 0..105 {
      id = ann.send(Server.requests.ask(claim_id, experts[i % 2], ""))
      wait(2s)
      match Round.all[i % 3] {
        :withdrawing => ann.send(Server.requests.withdraw(id))
        :closing => {
          close_claim(ann, claim_id)
          reopen_claim(ann, claim_id)
        }
        :starting_afresh => { claim_id = add_claim(ann) }
      }
    }

    expect mail_to("admin", since).size == 100 and mail_to("eve", since).size == 100
  })
}

test "tries that the relay refuses don't use up a checker's share of the mail" with scenarios {
  set_time_limit(2m)
  play(() => {
    (_, ann) = (editor_with_sample(), joined("ann"))
    set_peer("smtp", :down)
    for _ in 0..60 { _ = ask_for(ann, add_claim(ann), "Solheim") }
    wait(3h)

    since = checkpoint()
    set_peer("smtp", :ok)
    wait(20m)
    expect mail_to("admin", since).size == 60
  })
}

// ## Claims that wait to be traced

test "the editors hear each time that a claim starts waiting, and its checker of each answer"
    with scenarios {
  play(() => {
    (admin, ann, _, _) =
      (editor_with_sample(), joined("ann"), joined("bo"), invited("eve", :editor))
    (since, id) = (checkpoint(), add_whitlock(ann))
    expect_mail(since, to_editors: 1, to_ann: 0)
    change_person(ann, id, it => { it.position = "Principal" })  // It's already waiting.
    expect_mail(since, to_editors: 1, to_ann: 0)
    return_claim(admin, id)
    expect_mail(since, to_editors: 1, to_ann: 1)
    change_person(ann, id, it => { it.note = "The time diaries." })
    expect_mail(since, to_editors: 2, to_ann: 1)
    close_claim(ann, id)
    reopen_claim(ann, id)
    expect_mail(since, to_editors: 3, to_ann: 1)
    trace_with(admin, id, ["Bells"])
    change_claim(ann, id, it => { it.story = "May issue" })
    expect_mail(since, to_editors: 3, to_ann: 2)

    expect mail_to("eve", since)[0]
      == "ann has a claim whose first source needs tracing.\n\nhttps://app.example/requests"
    expect mail_to("ann", since) is [returned, traced]
      and returned.contains("was sent back.")
      and traced.ends_with("was traced.\n\nhttps://app.example/claims/{id}")
    expect mail_to("bo", since).is_empty()

    expect ask_for(ann, id, "Reyes") fails e and e.message.contains("Whitlock")
    grant(admin, ask_for(ann, id, "Solheim"))
    trace_with(admin, id, ["Polar"])
    wait(20s)
    expect mail_to("ann", since).size == 4
    for secret in ["Whitlock", "Principal", "survey", "diaries", "Later", "May issue"] {
      expect since.places_reached(secret).is_empty()
    }
  })
}

fn expect_mail(since: Checkpoint, to_editors: Int, to_ann: Int) {
  wait(20s)
  expect ["admin", "eve", "ann"].map(name => mail_to(name, since).size)
    == [to_editors, to_editors, to_ann]
}

test "mail about a claim is dropped if it's no longer news, or its reader was demoted"
    with scenarios {
  play(() => {
    (admin, ann, (_, eve_id)) = (editor_with_sample(), joined("ann"), invited("eve", :editor))
    set_peer("smtp", :down)
    [closed, deleted, returned, reopened, changed] =
      List.filled_by(5, _ => add_whitlock(ann)) else never
    wait(1s)
    close_claim(ann, closed)
    ann.send(Server.claims.delete(seen_claim(ann, deleted)))
    return_claim(admin, returned)
    trace_with(admin, returned, ["Bells"])
    close_claim(ann, reopened)
    reopen_claim(ann, reopened)
    change_person(ann, changed, it => { it.note = "" })
    trace_with(admin, add_whitlock(admin), ["Bells"])
    admin.send(Server.people.set_role(eve_id, :checker))

    since = checkpoint()
    set_peer("smtp", :ok)
    wait(30m)
    expect mail_to("admin", since).size == 2 and mail_to("eve", since).is_empty()
    expect mail_to("ann", since) is [answer] and answer.contains("was traced.")
  })
}

test "claims to trace and requests share a checker's hundred mails" with scenarios {
  set_time_limit(2m)
  play(() => {
    (_, ann) = (editor_with_sample(), joined("ann"))
    since = checkpoint()
    for _ in 0..5 { _ = ask_for(ann, add_claim(ann), "Solheim") }

    id = add_whitlock(ann)
    for _ in 0..100 {
      wait(2s)
      close_claim(ann, id)
      reopen_claim(ann, id)
    }

    expect mail_to("admin", since).size == 100
    wait(1h)
    expect mail_to("admin", since).size == 101
  })
}

test "mail about a request doesn't name an expert who may be the unlisted person" with scenarios {
  play(() => {
    (admin, ann) = (editor_with_sample(), joined("ann"))
    id = add_whitlock(ann)
    trace_with(admin, id, ["Bells"])
    request_id = ask_for(ann, id, "Boateng")
    wait(20s)

    since = checkpoint()
    make_namesake(admin, expert_id(ann, "Boateng"), "Dana Whitlock")
    refuse(admin, request_id)
    wait(20s)
    expect mail_to("ann", since) is [answer] and answer.contains("to an expert was refused.")
    expect since.places_reached("Whitlock").is_empty()
  })
}

test "a notice that an earlier build left unsent can still be read" {
  expect json.decode_saved<Notice>(`{"occasion":"asked","request_id":"r","recipient_id":"eve"}`)
    == Notice { occasion: :asked, about_id: "r", recipient_id: "eve" }
}
