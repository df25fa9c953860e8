// Scenes run the real main on a simulated network, disk and clock.
import test_tabs { css, open_tab }
import server/scenarios { becomes_true, checkpoint }
import ./account { joined, mailed_code, sign_in_by_form, signed_in }  // two are for stet eval
import ./sample { editor_with_sample, expert_id }                     // so that stet eval has them
import ./suggestions { names_under }

// Starts the server and runs a scene.
pub fn play(scene: fn()) {
  settings: [Str] = [
    "ADMIN_EMAIL=admin@example.com",
    "ADMIN_PASSWORD=a-password",
    "SMTP={scenarios.mail_relay_address("smtp")}",
    "MAIL_FROM=app@example.com",
    "SITE_URL=https://app.example",
  ]

  scenarios.run(main, settings: settings, scene)
}

test "the example in README.md runs as it's written" with scenarios, test_tabs {
  play(() => {
    (desk, since) = (open_tab("/"), checkpoint())
    sign_in_by_form(desk, "admin", "a-password")
    for target in ["Experts", "Load sample data", "Account menu", "People"] { desk.click(target) }
    desk.type("Their name", "Ann")
    desk.type("Their email", "ann@example.com")
    desk.click("Invite")

    tab = open_tab("/reset#{mailed_code("ann", since)}", browser: "private")
    tab.type("Password", "anns-password")
    for target in ["Set password", "Sign in with it"] { tab.click(target) }
    sign_in_by_form(tab, "ann", "anns-password")
    tab.click("Check a claim")
    tab.type("The claim", "Teens need more sleep.")
    tab.type("Expert already consulted", "Miriam Adler")
    tab.click(css("[role=option]"))
    tab.type("Subject", "Sleep")
    tab.click("Find a second source")
    expect names_under(tab, "Independent") == ["Ingrid Solheim", "Kwame Boateng"]
    expect names_under(tab, "Set aside") == ["Priya Nair", "Tomás Reyes"]
    expect names_under(tab, "Not yet traced") == ["Hannah Lowe"]

    tab.click("Request an introduction to Ingrid Solheim")
    tab.click("Send request")
    expect tab.count(css(".contact")) == 0
    desk.click(css("nav a[href='/requests']"))
    desk.click("Grant Ann's request for Ingrid Solheim")
    expect becomes_true(15s, () => tab.is_visible("solheim@experts.example"))
    expect tab.is_visible("+1 202 555 0103")
  })
}
