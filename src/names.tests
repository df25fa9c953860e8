// One name that's printed in two ways, in each place where a name is entered.
import test_tabs { css }
import server/scenarios { TestClient }
import ../share/picks { Picks }
import ./account { joined }
import ./claims { add_claim, change_claim }
import ./experts { ExpertDetails, bee_expert, change_expert }
import ./main { play }
import ./requests { ask_for }
import ./reviews { trace_with }
import ./sample { editor_with_sample, expert_id, source_id }
import ./sources { add_study, change_source }
import ./suggestions { names_under }
import ./unlisted { add_whitlock, change_person, unlisted_switch }

with scenarios

// Each source's name, with other ways to spell it.
const respellings: List<(Text, List<Text>)> = [
  ("The “Sleep Debt” report", ["The ‘Sleep Debt’ report", "The 「Sleep Debt」 report"]),
  ("Sleep Debt—A Review", ["Sleep Debt – A Review", "Sleep Debt: a review"]),
  ("İzmir Institute", ["İZMİR INSTITUTE"]),
  ("Étude One", [" étude  ONE"]),
  ("Café Survey", ["Café\u{a0}Survey", "Café\tSurvey", "Café\nSurvey"]),
  ("Fruit Growers' Alliance", ["Fruit Growers’ Alliance"]),
]

test "no source is added or renamed to another's name in any spelling, but may respell its own" {
  play(() => {
    editor = editor_with_sample()
    poll = add_study(editor, "Poll")
    for (listed, others) in respellings {
      id = add_study(editor, listed)
      for other in others {
        expect add_study(editor, other) fails e and e.message.contains("already on the list")
        expect change_source(editor, poll, it => { it.name = other }) fails e
          and e.message.contains("already on the list")
        for name in [other, listed] {
          change_source(editor, id, it => { it.name = name })
        }
      }
    }

    for name in ["Cafe Study", "CafeStudy", "Wave 1.2", "Wave 12"] { _ = add_study(editor, name) }
  })
}

test "a source's dialog refuses another spelling, and Relies on offers the listed one for it"
    with test_tabs {
  play(() => {
    editor = editor_with_sample()
    for (listed, _) in respellings { _ = add_study(editor, listed) }
    (form, dialog) = (editor.open_tab("/experts/new"), editor.open_tab("/sources"))
    dialog.click("Add a source")
    for (listed, others) in respellings {
      // A one-line field can't hold a line break, so only a call can send one.
      for other in others.filter(it => not it.has('\n')) {
        form.type("Relies on", other)
        expect form.texts(css("[role=option]")) == [listed]
        dialog.type("Title or name", other)
        dialog.click("Add source")
        expect dialog.is_visible("A source with that name is already on the list.")
      }
    }
  })
}

fn professor(editor: TestClient, name: Str) -> ExpertDetails {
  ExpertDetails {
    ..bee_expert("Professor", [source_id(editor, "Meadows")]),
    name,
    position: "Professor",
    subjects: Picks { added: ["Sleep"] },
  }
}

test "an expert under another spelling is refused, or with another position has to be confirmed" {
  (listed, other) = each(
    ("Ayşe Yılmaz", "AYŞE YILMAZ"),
    ("Ελένη Παππά", "ΕΛΕΝΗ ΠΑΠΠΑ"),
    ("J. R. Hale", "J.R. Hale"),
    ("José García", "Jose Garcia"),
    ("Leilani Kaʻai", "Leilani Ka'ai"),
  )
  play(() => {
    editor = editor_with_sample()
    first = editor.send(Server.experts.add(professor(editor, listed)))
    expect editor.send(Server.experts.add(professor(editor, other), [first])) fails e
      and e.message == "{listed} (Professor) is already on the list."

    dean = ExpertDetails { ..professor(editor, other), position: "Dean" }
    expect editor.send(Server.experts.add(dean)) fails e and e.code == "namesake"
    second = editor.send(Server.experts.add(dean, [first]))
    expect editor.send(Server.experts.details(second)).name == other
  })
}

test "an unlisted person may be the listed expert whose name is theirs in capitals" with test_tabs {
  play(() => {
    (editor, ann) = (editor_with_sample(), joined("ann"))
    _ = editor.send(Server.experts.add(professor(editor, "Ayşe Yılmaz")))
    id = add_whitlock(ann, "AYŞE YILMAZ")
    trace_with(editor, id, ["Bells"])
    expect names_under(ann.open_tab("/claims/{id}"), "May be the same person") == ["Ayşe Yılmaz"]
    expect ask_for(ann, id, "Yılmaz") fails e and e.message.contains("may be the same person")
  })
}

test "a new name or subject with no letter or digit is refused" {
  name = each("???", "\u{ad}\u{ad}", "ʻ", "+ €", "\u{3164}")
  play(() => {
    (editor, ann) = (editor_with_sample(), joined("ann"))
    (lowe, reason) = (expert_id(editor, "Lowe"), "needs a letter or a digit")
    expect add_study(editor, name) fails e and e.message.contains(reason)
    expect editor.send(Server.experts.add(professor(editor, name))) fails e
      and e.message.contains(reason)
    expect change_expert(editor, lowe, it => { it.name = name }) fails e
      and e.message.contains(reason)
    expect change_expert(editor, lowe, it => it.subjects.added.push(name)) fails e
      and e.message.contains(reason)
    expect add_whitlock(ann, name) fails e and e.message.contains(reason)
    expect change_person(ann, add_whitlock(ann), it => { it.name = name }) fails e
      and e.message.contains(reason)
    expect change_claim(ann, add_claim(ann), it => { it.subject = name }) fails e
      and e.message.contains(reason)
  })
}

test "the forms say why such a name is refused" with test_tabs {
  play(() => {
    tab = editor_with_sample().open_tab("/claims/new")
    tab.type("The claim", "Naps help.")
    tab.click(unlisted_switch)
    tab.type("Name", "???")
    tab.type("Subject", "Sleep")
    tab.click("Find a second source")
    expect tab.texts(css(".field-error")) == ["A name needs a letter or a digit."]
    expect tab.is_focused("Name")
  })
}

test "the source with the same words is offered first, though fifty others begin with them"
    with test_tabs {
  play(() => {
    editor = editor_with_sample()
    for i in 0..50 { _ = add_study(editor, "Wave: 1 and {i}") }
    _ = add_study(editor, "Wave—1")
    tab = editor.open_tab("/experts/new")
    tab.type("Relies on", "wave: 1")
    expect tab.texts(css("[role=option]")).first() == "Wave—1"
  })
}
