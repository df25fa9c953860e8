import test_tabs { BrowserTab, css }
import server/scenarios { becomes_true }
import ./account { joined }
import ./claims { add_claim, change_claim }
import ./experts { change_expert }
import ./main { play }
import ./requests { ask_for }
import ./sample { editor_with_sample, expert_id, source_id }
import ./sources { set_links }

with scenarios, test_tabs

pub fn names_under(tab: BrowserTab, heading: Str) -> List<Text> {
  tab.texts(css("[aria-label='{heading}'] .byline a"))
}

test "the willing experts on the subject are sorted by how they stand to the first" {
  play(() => {
    (_, ann) = (editor_with_sample(), joined("ann"))
    tab = ann.open_tab("/claims/{add_claim(ann)}")

    // Victor Shaw is independent too but isn't willing, and Emi Tanaka has another subject.
    expect tab.texts(css("h2")) == ["Independent (2)", "Set aside (2)", "Not yet traced (1)"]
    expect names_under(tab, "Independent") == ["Ingrid Solheim", "Kwame Boateng"]
    expect names_under(tab, "Set aside") == ["Priya Nair", "Tomás Reyes"]
    expect names_under(tab, "Not yet traced") == ["Hannah Lowe"]
    expect tab.texts(css(".meeting a"))
      == ["Later Bells study (2019)", "Northfield Teen Sleep Cohort"]
    expect tab.texts(css(".connection ol:first-child li"))
      == ["Miriam Adler", "Miriam Adler", "Later Bells study (2019)"]
  })
}

test "the suggestions follow the links that an editor adds and removes" {
  play(() => {
    (editor, ann) = (editor_with_sample(), joined("ann"))
    tab = ann.open_tab("/claims/{add_claim(ann)}")
    set_links(editor, source_id(editor, "Statistics"), [source_id(editor, "Northfield")])
    set_links(editor, source_id(editor, "Review"), [source_id(editor, "Council")])
    expect becomes_true(
      15s,
      () => names_under(tab, "Independent") == ["Ingrid Solheim", "Tomás Reyes"],
    )
    expect names_under(tab, "Set aside") == ["Kwame Boateng", "Priya Nair"]
  })
}

test "nobody is independent of a first source whose own sources aren't recorded" {
  play(() => {
    (editor, ann) = (editor_with_sample(), joined("ann"))
    id = add_claim(ann)
    change_claim(ann, id, it => { it.subject = "FARMING" })
    change_expert(editor, expert_id(editor, "Adler"), it => it.relies_on.choose([]))
    tab = ann.open_tab("/claims/{id}")
    expect tab.texts(css("h2")) == ["Independent (0)", "Not yet traced (2)"]
    expect names_under(tab, "Not yet traced") == ["Kwame Boateng", "Luc Dubois"]
    expect tab.has_text(css("main"), "until an editor records what Miriam Adler relies on")
  })
}

test "a suggestion leads to its comparison, and no other checker can ask for it" {
  play(() => {
    (_, ann) = (editor_with_sample(), joined("ann"))
    id = add_claim(ann)
    tab = ann.open_tab("/claims/{id}")
    tab.click(css(".tile:first-child a", text: "Compare sources"))
    expect tab.texts(css(".node.person")) == ["Miriam Adler", "Ingrid Solheim"]
    expect joined("bo").send(Server.suggestions.for_claim(id)) fails e and e.kind is :not_found
  })
}

test "an expert whose subject was pasted with a no-break space is suggested, and can be asked for" {
  play(() => {
    (editor, ann) = (editor_with_sample(), joined("ann"))
    (id, solheim) = (add_claim(ann), expert_id(ann, "Solheim"))
    change_expert(editor, expert_id(ann, "Adler"), it => it.subjects.choose(["Teen sleep"]))
    change_expert(editor, solheim, it => it.subjects.choose(["Teen\u{a0}sleep"]))
    change_claim(ann, id, it => { it.subject = "Teen sleep" })
    expect names_under(ann.open_tab("/claims/{id}"), "Independent") == ["Ingrid Solheim"]
    expect ann.send(Server.experts.subjects()).count(it => it.starts_with("Teen")) == 1
    _ = ask_for(ann, id, "Solheim")
  })
}
