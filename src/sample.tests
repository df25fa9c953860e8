import test_tabs { css }
import server/scenarios { TestClient }
import ./account { joined, signed_in }
import ./main { play }
import ./sources

with scenarios

// Loads the sample, and returns the editor who did.
pub fn editor_with_sample() -> TestClient {
  editor = signed_in("admin")
  editor.send(Server.sample.load())
  editor
}

pub fn expert_id(client: TestClient, surname: Str) -> Text {
  everyone = client.send(Server.experts.list())
  everyone.first_where(it => it.name.ends_with(surname))?.id else panic("there's no such expert")
}

pub fn source_id(client: TestClient, word: Str) -> Text {
  all = client.send(Server.sources.list())
  all.first_where(it => it.name.contains(word))?.id else panic("there's no such source")
}

test "only an editor loads the sample, and only into an empty list" with test_tabs {
  play(() => {
    expect joined("ann").send(Server.sample.load()) fails e and e.kind is :forbidden
    editor = signed_in("admin")
    tab = editor.open_tab("/experts")
    tab.click("Load sample data")
    expect tab.count(css("td a")) == 10 and not tab.is_visible("Load sample data")
    expect editor.send(Server.sample.load()) fails e and e.message.contains("no experts")
  })
}
