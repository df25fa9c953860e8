import test_tabs { BrowserTab, css }
import server/scenarios { TestClient, becomes_true }
import ./account { joined }
import ./experts { make_namesake }
import ./main { play }
import ./sample { editor_with_sample, expert_id, source_id }
import ./sources { set_links }
import ./unlisted { add_whitlock }

with scenarios

pub fn open_comparison(client: TestClient, first: Str, second: Str) -> BrowserTab {
  tab = client.open_tab("/compare")
  tab.type("First expert", expert_id(client, first))
  tab.type("Second expert", expert_id(client, second))
  tab
}

test "a connection that passes through a loop is drawn link by link" with test_tabs {
  play(() => {
    tab = open_comparison(editor_with_sample(), "Miriam Adler", "Tomás Reyes")
    expect tab.is_visible("Not independent. Both trace back to Northfield Teen Sleep Cohort.")
    expect tab.texts(css(".connection ol:first-child li"))
      == ["Miriam Adler", "Later Bells study (2019)"]
    expect tab.texts(css(".connection ol:nth-child(2) li")) == [
      "Tomás Reyes",
      "Academy of Youth Medicine",
      "Council for School Hours",
      "School Start Times: A Review",
    ]
    expect tab.texts(css(".meeting a")) == ["Northfield Teen Sleep Cohort"]
  })
}

test "an open screen stops calling two experts independent once a link joins them" with test_tabs {
  play(() => {
    editor = editor_with_sample()
    tab = open_comparison(joined("ann"), "Miriam Adler", "Ingrid Solheim")
    expect tab.is_visible("Independent. Their recorded sources never meet.")
    set_links(editor, source_id(editor, "Northfield"), [source_id(editor, "Arctic")])
    expect becomes_true(15s, () => tab.texts(css(".meeting a")) == ["Arctic Wristband Trial"])
  })
}

test "there's no verdict on an expert with no sources, or on one expert alone" with test_tabs {
  play(() => {
    editor = editor_with_sample()
    tab = open_comparison(editor, "Miriam Adler", "Hannah Lowe")
    expect tab.is_visible("There's no telling. Hannah Lowe has no recorded sources.")
    tab.type("Second expert", expert_id(editor, "Adler"))
    expect tab.is_visible("Choose two different experts.") and tab.count(css(".alert")) == 0
  })
}

test "the right one of two namesakes can be chosen" with test_tabs {
  play(() => {
    editor = editor_with_sample()
    make_namesake(editor, expert_id(editor, "Nair"), "Ingrid Solheim")
    tab = editor.open_tab("/compare?first={expert_id(editor, "Adler")}")
    tab.type("Second expert", "Ingrid Solheim (Policy director, Classrooms First)")
    expect tab.is_visible("Not independent. Both trace back to Later Bells study (2019).")
  })
}

test "no list to choose an expert from has two entries that read the same" with test_tabs {
  (address, selector) = each(
    ("/compare", "label:first-child option"),
    ("/compare", "label:last-child option"),
    ("/claims/new", "[role=option]"),
  )
  play(() => {
    editor = editor_with_sample()
    for expert in editor.send(Server.experts.list()) { make_namesake(editor, expert.id, "Li Wei") }

    tab = editor.open_tab(address)
    if address == "/claims/new" { tab.type("Expert already consulted", "Li") }
    entries = tab.texts(css(selector)).filter(entry => entry.starts_with("Li Wei"))
    expect entries.size == 10 and Set.of(entries).size == 10
  })
}

test "an unlisted person is compared on their claim, which shows another checker nothing"
    with test_tabs {
  play(() => {
    (editor, ann, bo) = (editor_with_sample(), joined("ann"), joined("bo"))
    address = "/claims/{add_whitlock(ann)}/compare"
    tab = ann.open_tab("{address}/{expert_id(ann, "Reyes")}")
    expect tab.is_visible("Not independent. Both trace back to Northfield Teen Sleep Cohort.")
    expect tab.texts(css(".node.person")) == ["Dana Whitlock", "Tomás Reyes"]
    expect tab.texts(css("a.node.person")) == ["Tomás Reyes"]
    expect tab.texts(css(".node.shared")) == ["Northfield Teen Sleep Cohort"]

    with_solheim = "{address}/{expert_id(ann, "Solheim")}"
    desk = editor.open_tab(with_solheim)
    expect desk.is_visible("There's no telling. Dana Whitlock hasn't been traced.")
    other = bo.open_tab(with_solheim)
    expect other.is_visible("There's no such claim.")
    expect not other.received_text().contains("Whitlock")
  })
}
