// One name that's printed in two ways, in each place where a name is entered.
import test_tabs { css }
import server/scenarios { TestClient }
import ../share/picks { Picks }
import ./account { joined }
import ./claims { add_claim, change_claim }
import ./experts { ExpertDetails, bee_expert, change_expert }
import ./main { play }
import ./requests { ask_for }
import ./reviews { trace_with }
import ./sample { editor_with_sample, expert_id, source_id }
import ./sources { add_study }
import ./suggestions { names_under }
import ./unlisted { add_whitlock, change_person, unlisted_switch }

with scenarios

test "a source is refused under another spelling, and Relies on offers the listed one"
    with test_tabs {
  play(() => {
    editor = editor_with_sample()
    spellings: List<(Text, List<Text>)> = [
      ("The “Sleep Debt” report", ["The ‘Sleep Debt’ report", "The 「Sleep Debt」 report"]),
      ("Sleep Debt—A Review", ["Sleep Debt – A Review", "Sleep Debt: a review"]),
      ("İzmir Institute", ["İZMİR INSTITUTE"]),
    ]

    for (listed, _) in spellings { _ = add_study(editor, listed) }
    tab = editor.open_tab("/experts/new")
    for (listed, others) in spellings {
      for other in others {
        expect add_study(editor, other) fails e and e.message.contains("already on the list")
        tab.type("Relies on", other)
        expect tab.texts(css("[role=option]")) == [listed]
      }
    }

    for name in ["Cafe Study", "CafeStudy", "Wave 1.2", "Wave 12"] { _ = add_study(editor, name) }
  })
}

fn professor(editor: TestClient, name: Str) -> ExpertDetails {
  ExpertDetails {
    ..bee_expert("Professor", [source_id(editor, "Meadows")]),
    name,
    position: "Professor",
    subjects: Picks { added: ["Sleep"] },
  }
}

test "an expert under another spelling is refused, or with another position has to be confirmed" {
  (listed, other) = each(
    ("Ayşe Yılmaz", "AYŞE YILMAZ"),
    ("Ελένη Παππά", "ΕΛΕΝΗ ΠΑΠΠΑ"),
    ("J. R. Hale", "J.R. Hale"),
    ("José García", "Jose Garcia"),
    ("Leilani Kaʻai", "Leilani Ka'ai"),
  )
  play(() => {
    editor = editor_with_sample()
    first = editor.send(Server.experts.add(professor(editor, listed)))
    expect editor.send(Server.experts.add(professor(editor, other), [first])) fails e
      and e.message == "{listed} (Professor) is already on the list."

    dean = ExpertDetails { ..professor(editor, other), position: "Dean" }
    expect editor.send(Server.experts.add(dean)) fails e and e.code == "namesake"
    second = editor.send(Server.experts.add(dean, [first]))
    expect editor.send(Server.experts.details(second)).name == other
  })
}

test "an unlisted person may be the listed expert whose name is theirs in capitals" with test_tabs {
  play(() => {
    (editor, ann) = (editor_with_sample(), joined("ann"))
    _ = editor.send(Server.experts.add(professor(editor, "Ayşe Yılmaz")))
    id = add_whitlock(ann, "AYŞE YILMAZ")
    trace_with(editor, id, ["Bells"])
    expect names_under(ann.open_tab("/claims/{id}"), "May be the same person") == ["Ayşe Yılmaz"]
    expect ask_for(ann, id, "Yılmaz") fails e and e.message.contains("may be the same person")
  })
}

test "a new name or subject with no letter or digit is refused" {
  name = each("???", "\u{ad}\u{ad}", "ʻ", "+ €", "\u{3164}")
  play(() => {
    (editor, ann) = (editor_with_sample(), joined("ann"))
    (lowe, reason) = (expert_id(editor, "Lowe"), "needs a letter or a digit")
    expect add_study(editor, name) fails e and e.message.contains(reason)
    expect editor.send(Server.experts.add(professor(editor, name))) fails e
      and e.message.contains(reason)
    expect change_expert(editor, lowe, it => { it.name = name }) fails e
      and e.message.contains(reason)
    expect change_expert(editor, lowe, it => it.subjects.added.push(name)) fails e
      and e.message.contains(reason)
    expect add_whitlock(ann, name) fails e and e.message.contains(reason)
    expect change_person(ann, add_whitlock(ann), it => { it.name = name }) fails e
      and e.message.contains(reason)
    expect change_claim(ann, add_claim(ann), it => { it.subject = name }) fails e
      and e.message.contains(reason)
  })
}

test "the forms say why such a name is refused" with test_tabs {
  play(() => {
    tab = editor_with_sample().open_tab("/claims/new")
    tab.type("The claim", "Naps help.")
    tab.click(unlisted_switch)
    tab.type("Name", "???")
    tab.type("Subject", "Sleep")
    tab.click("Find a second source")
    expect tab.texts(css(".field-error")) == ["A name needs a letter or a digit."]
    expect tab.is_focused("Name")
  })
}

test "the source with the same words is offered first, though fifty others begin with them"
    with test_tabs {
  play(() => {
    editor = editor_with_sample()
    for i in 0..50 { _ = add_study(editor, "Wave: 1 and {i}") }
    _ = add_study(editor, "Wave—1")
    tab = editor.open_tab("/experts/new")
    tab.type("Relies on", "wave: 1")
    expect tab.texts(css("[role=option]")).first() == "Wave—1"
  })
}
