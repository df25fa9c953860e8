import test_tabs { css }
import server/scenarios
import ./account { signed_in }
import ./experts { add_expert, change_expert }
import ./main { play }
import ./records { Expert }
import ./sample { editor_with_sample, expert_id }

with scenarios

test "subjects that differ only in case or spacing are one subject" {
  play(() => {
    editor = signed_in("admin")
    (_, ben) = (add_expert(editor, "Ada", []), add_expert(editor, "Ben", []))
    change_expert(editor, ben, it => it.subjects.choose(["bees", " Ants ", "ANTS"]))
    expect editor.send(Server.experts.details(ben)).subjects.saved == ["bees", "Ants"]
    expect editor.send(Server.experts.subjects()) == ["Ants", "Bees"]
  })
}

test "a new subject is kept as typed, though it's part of one that's known" with test_tabs {
  (typed, key) = (each("Ant", "Plant", "ts"), each("enter", "tab"))
  play(() => {
    editor = signed_in("admin")
    (ada, ben) = (add_expert(editor, "Ada", []), add_expert(editor, "Ben", []))
    change_expert(editor, ben, it => it.subjects.choose(["Plants"]))
    tab = editor.open_tab("/experts/{ada}/edit")
    tab.type("Subjects", "plants")
    expect tab.texts(css("[role=option]")) == ["Plants"]
    tab.type("Subjects", typed)
    expect tab.texts(css("[role=option]")) == ["{typed} New subject", "Plants"]
    tab.press(key)
    tab.click("Save")
    expect editor.send(Server.experts.details(ada)).subjects.saved == [Text("Bees"), Text(typed)]
  })
}

test "a half-typed subject is marked as new, and is saved without the mark" with test_tabs {
  play(() => {
    editor = editor_with_sample()
    id = expert_id(editor, "Tanaka")
    tab = editor.open_tab("/experts/{id}/edit")
    tab.type("Subjects", "sle")
    expect tab.texts(css("[role=option]")) == ["sle New subject", "Sleep"]
    tab.click(css("[role=option]", text: "sle New subject"))
    tab.click("Save")
    expect editor.send(Server.experts.details(id)).subjects.saved == ["Pollinators", "sle"]
  })
}

test "typed words are offered as new just if no listed expert would be found by them"
    with test_tabs {
  play(() => {
    editor = signed_in("admin")
    subjects: List<Subject> = ["Public health", "Public health law", "Café culture", "Women’s work"]
    listed = Expert { name: "Ben", position: "", subjects, relies_on: [], is_willing: true }
    ben = add_expert(editor, "Ben", [])
    change_expert(editor, ben, it => it.subjects.choose(subjects.map(subject => Text(subject))))

    tab = editor.open_tab("/experts/new")
    for subject in subjects {
      for typed in [
        subject.replace(" ", "  "),
        subject.lower_ascii().replace(" ", "  "),
        subject.replace(" ", "\u{a0}"),
        subject.replace(" ", ""),
        subject.replace("’", "'"),
        subject.replace("é", "e"),
        subject.replace("o", "o\u{ad}"),
        unicode.upper(subject),
        unicode.nfd(subject),
        Text(subject.first_bytes(subject.size - 1)),
      ] {
        tab.type("Subjects", typed)
        offered = tab.texts(css("[role=option]"))
        is_new = not listed.covers(typed)
        expect offered.first() == if is_new { "{typed} New subject" } else { Text(subject) }
        expect offered[1..].all(it => it != offered[0] and subjects.any(known => known == it))
      }
    }
  })
}
