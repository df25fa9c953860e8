import server/scenarios { Checkpoint, checkpoint, wait }
import ./account { joined }
import ./claims { add_claim }
import ./main { play }
import ./people { invited }
import ./requests { ask_for, grant }
import ./sample { editor_with_sample }

fn mail_to(name: Str, since: Checkpoint) -> List<Text> {
  since.outgoing_calls("MAIL {name}@example.com").map(sent => Text(sent.body.trim()))
}

test "the editors hear of a request, and only its checker of the answer" with scenarios {
  play(() => {
    (admin, ann, _, _) =
      (editor_with_sample(), joined("ann"), joined("bo"), invited("eve", :editor))
    (since, claim_id) = (checkpoint(), add_claim(ann))
    id = ask_for(ann, claim_id, "Solheim")
    wait(20s)
    grant(admin, id)
    wait(20s)

    asked: Text =
      "ann would like to be introduced to Ingrid Solheim.\n\nhttps://app.example/requests"
    expect mail_to("admin", since) == [asked] and mail_to("eve", since) == [asked]
    news = "Your request for an introduction to Ingrid Solheim was granted."
    expect mail_to("ann", since) == ["{news}\n\nhttps://app.example/claims/{claim_id}"]
    expect mail_to("bo", since).is_empty()
    for secret in ["solheim@experts.example", "Teens need sleep"] {
      expect since.places_reached(secret).is_empty()
    }
  })
}

test "an editor isn't mailed about what they did themselves" with scenarios {
  play(() => {
    (admin, since) = (editor_with_sample(), checkpoint())
    grant(admin, ask_for(admin, add_claim(admin), "Solheim"))
    wait(20s)
    expect mail_to("admin", since).is_empty()
  })
}
