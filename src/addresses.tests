// An email address is saved as it was typed or is refused, in each form that takes one.
import test_tabs { css }
import server/scenarios
import ./account { signed_in }
import ./controls { use_chromium }
import ./expert_search { search }
import ./experts
import ./main { play }
import ./people
import ./sample { editor_with_sample, expert_id }

with scenarios, test_tabs

test "an address with an accent is refused, and isn't saved as another" {
  (surname, typed) = each(("Nair", "nair@straße.example"), ("Lowe", "lowe@uni-köln.example"))
  play(() => {
    editor = editor_with_sample()
    id = expert_id(editor, surname)
    tab = editor.open_tab("/experts/{id}/edit")
    use_chromium(tab)
    tab.type("Email", typed)
    tab.click("Save")
    expect editor.send(Server.experts.details(id)).contact.email
      == "{surname.lower_ascii()}@experts.example"
    expect tab.texts(css(".field-error")).join("").contains("no accents")
  })
}

// Each has whether it can be taken. The others are ones that a browser would rewrite.
const odd_addresses: List<(Text, Bool)> = [
  ("o'neil+desk@mail.uni-koeln.example", true),
  (" lowe@xn--uni-kln-e1a.example ", true),
  ("lowe@faß.example", false),
  ("lowe@ς.example", false),
  ("lowe@ｅxperts.example", false),
  ("lowe@experts。example", false),
  ("lowe@exp\u{ad}erts.example", false),
  ("lowe@\u{212a}iel.example", false),
  ("löwe@experts.example", false),
  ("lo we@experts.example", false),
]

test "an expert's address is saved as typed and found by that, or is refused with a reason" {
  set_time_limit(3m)
  play(() => {
    editor = editor_with_sample()
    (id, tab) = (expert_id(editor, "Lowe"), editor.open_tab("/experts"))
    use_chromium(tab)
    for (typed, is_taken) in odd_addresses {
      before = editor.send(Server.experts.details(id)).contact.email
      tab.visit("/experts/{id}/edit")
      tab.type("Email", typed)
      tab.press("enter")
      saved = editor.send(Server.experts.details(id)).contact.email
      if is_taken {
        expect saved == typed.trim() and tab.is_visible(saved)
        tab.click("Experts")
        expect search(tab, typed) == ["Hannah Lowe", saved]
      } else {
        expect saved == before and tab.count(css(".field-error")) == 1
        tab.click("Cancel")
      }
    }
  })
}

test "an invitation goes to the address that was typed, or is refused with a reason" {
  set_time_limit(3m)
  play(() => {
    admin = signed_in("admin")
    office = admin.open_tab("/people")
    use_chromium(office)
    var expected: List<Text> = ["admin@example.com"]
    for (typed, is_taken) in odd_addresses {
      office.type("Their name", "Hannah")
      office.type("Their email", typed)
      office.press("enter")
      if is_taken { expected.push(typed.trim()) }
      expect admin.send(Server.people.list()).map(it => it.email).sorted() == expected.sorted()
      expect office.count(css(".field-error")) == if is_taken { 0 } else { 1 }
    }
  })
}
