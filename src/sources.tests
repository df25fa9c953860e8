import test_tabs
import server/scenarios { anonymous }
import ./account { joined }
import ./main { play }

with scenarios

test "the list of sources starts empty, and a visitor can't read it" with test_tabs {
  play(() => {
    expect joined("ann").open_tab("/sources").is_visible("No sources have been recorded yet.")
    expect anonymous().send(Server.sources.list()) fails e and e.kind is :signed_out
  })
}
