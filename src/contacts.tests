import calls { Edit }
import server/scenarios
import ./account { joined, signed_in }
import ./claims { add_claim }
import ./experts { add_expert, change_expert }
import ./main { play }
import ./requests { ask_for, grant, refuse }
import ./sample { editor_with_sample, expert_id }
import ./sources { add_study }

with scenarios

test "a checker sees an expert's profile, and only an editor sees how to reach them" {
  play(() => {
    (editor, ann) = (signed_in("admin"), joined("ann"))
    ada = add_expert(editor, "Ada", [add_study(editor, "Census")])
    expect editor.send(Server.experts.profile(ada)).contact?.email == "ada@experts.example"
    seen = ann.send(Server.experts.profile(ada))
    expect seen.card.relies_on[0].name == "Census" and seen.contact is none
    expect ann.send(Server.experts.details(ada)) fails e and e.kind is :forbidden

    right_guess = editor.send(Server.experts.details(ada))
    expect ann.send(Server.experts.update(ada, Edit.of(right_guess, right_guess))) fails e
      and e.kind is :forbidden
  })
}

test "an editor's directory has every expert, and a checker's just those they were granted" {
  play(() => {
    (editor, ann, bo) = (editor_with_sample(), joined("ann"), joined("bo"))
    expect editor.send(Server.experts.directory()).size == 10

    (claim_id, id) = (add_claim(ann), expert_id(ann, "Solheim"))
    request_id = ask_for(ann, claim_id, "Solheim")
    refuse(editor, ask_for(ann, claim_id, "Boateng"))
    expect ann.send(Server.experts.directory()).is_empty()

    grant(editor, request_id)
    expect ann.send(Server.experts.directory())
      == [DirectoryEntry { id, email: "solheim@experts.example", phone: "+1 202 555 0103" }]
    expect bo.send(Server.experts.directory()).is_empty()

    change_expert(editor, id, it => { it.is_willing = false })
    expect ann.send(Server.experts.directory()).is_empty()
    expect editor.send(Server.experts.directory()).size == 10
  })
}
