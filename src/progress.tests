import test_tabs { css }
import server/scenarios { TestClient }
import ./account { joined }
import ./claims { add_claim }
import ./main { play }
import ./requests { ask_for, grant, refuse }
import ./sample { editor_with_sample, source_id }
import ./sources { set_links }

test "the first screen says how far each claim has got" with scenarios, test_tabs {
  play(() => {
    (editor, ann) = (editor_with_sample(), joined("ann"))
    _ = add_claim(ann)
    _ = ask_for(ann, add_claim(ann), "Solheim")
    refuse(editor, ask_for(ann, add_claim(ann), "Solheim"))
    grant(editor, ask_for(ann, add_claim(ann), "Solheim"))
    grant(editor, ask_for(ann, add_claim(ann), "Boateng"))
    set_links(editor, source_id(editor, "Statistics"), [source_id(editor, "Northfield")])

    expect ann.open_tab("/").texts(css(".claims .badge")) == [
      "No longer independent",
      "Introduced",
      "Request refused",
      "Waiting for an editor",
      "Needs a second source",
    ]
  })
}

pub fn stage_seen_by(checker: TestClient) -> Stage { checker.send(Server.progress.mine())[0].stage }

test "a claim with several requests shows the one that has got furthest" with scenarios {
  play(() => {
    (editor, ann) = (editor_with_sample(), joined("ann"))
    id = add_claim(ann)
    refuse(editor, ask_for(ann, id, "Solheim"))
    (boateng, solheim) = (ask_for(ann, id, "Boateng"), ask_for(ann, id, "Solheim"))
    expect stage_seen_by(ann) == :waiting
    grant(editor, boateng)
    expect stage_seen_by(ann) == :introduced
    set_links(editor, source_id(editor, "Statistics"), [source_id(editor, "Northfield")])
    expect stage_seen_by(ann) == :waiting
    refuse(editor, solheim)
    expect stage_seen_by(ann) == :undermined
  })
}
