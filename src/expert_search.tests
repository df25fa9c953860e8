// Searching under Experts by an address or a number, through the page.
import test_tabs { BrowserTab, css }
import server/scenarios { becomes_true, kill, start }
import ./account { joined }
import ./claims { add_claim }
import ./experts { bee_expert, change_expert }
import ./main { play }
import ./people { invited }
import ./requests { ask_for, grant }
import ./sample { editor_with_sample, expert_id }

with scenarios, test_tabs

// Each row's name, followed by any address or number that it has.
fn rows_shown(tab: BrowserTab) -> List<Text> { tab.texts(css("td a, td small + small")) }

pub fn search(tab: BrowserTab, typed: Str) -> List<Text> {
  tab.type("Search", typed)
  rows_shown(tab)
}

test "an address finds its expert, if the search has an @" {
  play(() => {
    tab = editor_with_sample().open_tab("/experts")
    for typed in ["solheim@experts.example", " SOLHEIM@Experts "] {
      expect search(tab, typed) == ["Ingrid Solheim", "solheim@experts.example"]
      expect tab.texts(css("td small"))
        == ["Chronobiologist, North Cape Institute", "solheim@experts.example"]
    }

    everyone = search(tab, "@experts.example")
    expect everyone.size == 20 and tab.is_visible("1–10 of 10")
    expect everyone[18..] == ["Victor Shaw", "shaw@experts.example"]
    expect search(tab, "experts.example").is_empty()
    expect search(tab, "solheim@elsewhere.example").is_empty()
  })
}

test "four or more digits of a number find its expert, however they're set out" {
  play(() => {
    tab = editor_with_sample().open_tab("/experts")
    for typed in ["(202) 555-0104", "+1.202.555.0104", "0104", "-01\u{a0}04 - "] {
      expect search(tab, typed) == ["Kwame Boateng", "+1 202 555 0104"]
    }

    expect search(tab, "555 010").size == 20 and tab.is_visible("1–10 of 10")
    for typed in ["104", "0104x", "0110"] { expect search(tab, typed).is_empty() }
  })
}

test "a pasted number finds its expert, whatever its dashes and unseen marks" {
  play(() => {
    tab = editor_with_sample().open_tab("/experts")
    anns_tab = joined("ann").open_tab("/experts")
    for typed in ["202–555–0103", "202\u{2011}555\u{2011}0103", "\u{202a}+1 202 555 0103\u{202c}"] {
      expect search(tab, typed) == ["Ingrid Solheim", "+1 202 555 0103"]
      expect search(anns_tab, typed).is_empty()
    }
  })
}

test "a checker finds an expert by address or number only once they're introduced" {
  play(() => {
    (editor, ann) = (editor_with_sample(), joined("ann"))
    request_id = ask_for(ann, add_claim(ann), "Solheim")
    (tab, bos_tab) = (ann.open_tab("/experts"), joined("bo").open_tab("/experts"))
    expect search(tab, "555-0103").is_empty()

    grant(editor, request_id)
    expect becomes_true(10s, () => rows_shown(tab) == ["Ingrid Solheim", "+1 202 555 0103"])
    expect search(tab, "555 010") == ["Ingrid Solheim", "+1 202 555 0103"]
    expect search(tab, "boateng@").is_empty() and search(bos_tab, "solheim@").is_empty()
    expect search(tab, "solheim@") == ["Ingrid Solheim", "solheim@experts.example"]
    tab.click("Ingrid Solheim")
    expect tab.texts(css("h1")) == ["Ingrid Solheim"]
  })
}

test "an open search loses an expert's details when its reader does" {
  play(() => {
    (admin, ann, (eve, eve_id)) = (editor_with_sample(), joined("ann"), invited("eve", :editor))
    grant(admin, ask_for(ann, add_claim(ann), "Solheim"))
    tabs = [ann.open_tab("/experts"), eve.open_tab("/experts")]
    for tab in tabs {
      expect search(tab, "0103") == ["Ingrid Solheim", "+1 202 555 0103"]
    }

    change_expert(admin, expert_id(admin, "Solheim"), it => { it.is_willing = false })
    expect becomes_true(10s, () => rows_shown(tabs[0]).is_empty())
    expect rows_shown(tabs[1]) == ["Ingrid Solheim", "+1 202 555 0103"]
    admin.send(Server.people.set_role(eve_id, :checker))
    expect becomes_true(10s, () => rows_shown(tabs[1]).is_empty())
  })
}

test "a changed number counts at once and after a restart, and may be shared" {
  play(() => {
    editor = editor_with_sample()
    tab = editor.open_tab("/experts")
    expect search(tab, "0105") == ["Hannah Lowe", "+1 202 555 0105"]
    for (surname, phone) in [("Lowe", "+44 20 7946 0958"), ("Tanaka", "+44 (20) 7946-0958")] {
      change_expert(editor, expert_id(editor, surname), it => { it.contact.phone = phone })
    }

    expect becomes_true(10s, () => rows_shown(tab).is_empty())
    if each(false, true) {
      kill()
      start([])
      tab.reload()
    }

    expect search(tab, "79460958")
      == ["Emi Tanaka", "+44 (20) 7946-0958", "Hannah Lowe", "+44 20 7946 0958"]
    expect search(tab, "0105").is_empty() and search(tab, "020 7946 0958").is_empty()
  })
}

test "those found by a number join those found by their words, once each" {
  play(() => {
    editor = editor_with_sample()
    for (surname, position) in [
      ("Boateng", "Economist, Room 0104"),
      ("Dubois", "Agronomist, Station 0104"),
    ] {
      change_expert(editor, expert_id(editor, surname), it => { it.position = position })
    }

    tab = editor.open_tab("/experts")
    expect search(tab, "0104") == ["Kwame Boateng", "+1 202 555 0104", "Luc Dubois"]
    expect search(tab, "farming") == ["Kwame Boateng", "Luc Dubois"]
    expect search(tab, "research desk").is_empty()
    expect search(tab, "").size == 10 and tab.count(css("td a")) == 10

    _ = search(tab, "0104")
    tab.click("Reset")
    expect rows_shown(tab).size == 10 and tab.value("Search") == ""
  })
}

test "a search that looks like an address or a number still finds by its words" {
  play(() => {
    editor = editor_with_sample()
    change_expert(editor, expert_id(editor, "Lowe"), it => { it.position = "@experts, 0104 (555)" })
    tab = editor.open_tab("/experts")
    expect search(tab, "555 0104") == ["Hannah Lowe", "Kwame Boateng", "+1 202 555 0104"]
    expect search(tab, "hannah @experts") == ["Hannah Lowe"]
    expect search(tab, "@experts").size == 20

    // An address or a number isn't one more word, to be mixed with others.
    expect search(tab, "kwame 0104").is_empty() and search(tab, "ingrid solheim@").is_empty()
  })
}

test "those found by an address are counted, paged and sorted like any others" {
  play(() => {
    editor = editor_with_sample()
    var expected = List<Text>()
    for i in 1..=30 {
      var member = bee_expert("Member", [])
      member.name = "Member {i.zero_pad(2)}"
      member.subjects.choose(["Sleep"])
      member.contact.email = "m{i.zero_pad(2)}@panel.example"
      _ = editor.send(Server.experts.add(member))
      expected.extend([member.name, member.contact.email])
    }

    tab = editor.open_tab("/experts")
    expect search(tab, "@panel.example") == expected[..50] and tab.is_visible("1–25 of 30")
    tab.click("Next page")
    expect rows_shown(tab) == expected[50..] and tab.is_visible("26–30 of 30")
    tab.click("Expert")
    expect rows_shown(tab)[..2] == ["Member 30", "m30@panel.example"]
    expect search(tab, "555 010").size == 20 and tab.is_visible("1–10 of 10")
  })
}
