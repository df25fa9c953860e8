// What becomes of the links when someone else saves while a form is open.
import test_tabs { BrowserTab, css }
import server/scenarios { TestClient, wait }
import ./account { joined }
import ./comparing { open_comparison }
import ./experts { set_sources }
import ./main { play }
import ./people { invited }
import ./reviews { trace_with }
import ./sample { editor_with_sample, expert_id, source_id }
import ./sources { SourceLabel, pick, set_links }
import ./suggestions { names_under }
import ./unlisted { add_whitlock, person_on }
import ./claims

with scenarios, test_tabs

const arctic = "Arctic Wristband Trial"
const bells = "Later Bells study (2019)"
const cohort = "Northfield Teen Sleep Cohort"
const meadows = "Forty Meadows field count"
const polar = "Polar Chronobiology Lab"
const unlisted_switch = "My first source isn't on the list"

fn names_of(sources: [SourceLabel]) -> List<Text> { sources.map(it => it.name).sorted() }

fn ids_of(client: TestClient, names: [Str]) -> List<Text> {
  names.map(name => source_id(client, name))
}

// Saves, and gives the answer that keeps one's own change to whatever the form asks.
fn insist(tab: BrowserTab) {
  for _ in 0..2 {
    if tab.is_visible("Keep mine") { tab.click("Keep mine") }
    if tab.is_visible("Save") { tab.click("Save") }
  }

  expect not tab.is_visible("Save")
}

test "two editors each add a source to an expert, and she has both" {
  play(() => {
    (editor, (eve, _)) = (editor_with_sample(), invited("eve", :editor))
    id = expert_id(editor, "Solheim")
    tab = editor.open_tab("/experts/{id}/edit")
    pick(tab, "Relies on", meadows)
    set_sources(eve, id, ids_of(eve, [arctic, bells]))
    insist(tab)
    expect names_of(eve.send(Server.experts.profile(id)).card.relies_on) == [arctic, meadows, bells]
    expect open_comparison(editor, "Solheim", "Adler").texts(css(".meeting a")) == [bells]
  })
}

test "a link that another editor adds to a source stays, whatever is added or taken off beside it" {
  is_adding = each(true, false)
  play(() => {
    (editor, (eve, _)) = (editor_with_sample(), invited("eve", :editor))
    id = source_id(editor, arctic)
    tab = editor.open_tab("/sources/{id}")
    tab.click("Edit")
    if is_adding { pick(tab, "Relies on", meadows) } else { tab.click("Remove: {polar}") }
    set_links(eve, id, ids_of(eve, [polar, cohort]))
    insist(tab)
    expected: List<Text> = if is_adding { [meadows, cohort, polar] } else { [cohort] }
    expect names_of(eve.send(Server.sources.profile(id)).relies_on) == expected
  })
}

test "a checker who only turns the switch off and on isn't asked, and the tracing stays" {
  has_heard = each(true, false)
  play(() => {
    (editor, ann) = (editor_with_sample(), joined("ann"))
    id = add_whitlock(ann)
    tab = ann.open_tab("/claims/{id}/edit")
    tab.click(unlisted_switch)
    tab.type("Story (optional)", "May issue")
    if not has_heard { tab.set_network(:offline) }
    trace_with(editor, id, [bells, arctic])
    traced = person_on(ann, id)
    wait(15s)
    tab.click(unlisted_switch)
    tab.set_network(:ok)
    tab.click("Save")
    expect not tab.is_visible("Keep mine") and tab.is_visible("Remove: {arctic}")

    tab.click("Save")
    expect ann.send(Server.claims.one(id)).saved.details.story == "May issue"
    expect person_on(ann, id) == traced
    expect names_under(tab, "Set aside").has("Ingrid Solheim")
  })
}

test "a checker who picks a listed expert instead is shown the links that go with the person" {
  play(() => {
    (editor, ann) = (editor_with_sample(), joined("ann"))
    id = add_whitlock(ann)
    tab = ann.open_tab("/claims/{id}/edit")
    tab.click(unlisted_switch)
    tab.type("Expert already consulted", "adler")
    tab.click(css("[role=option]"))
    trace_with(editor, id, [bells, arctic])
    tab.click("Save")
    expect names_of(person_on(ann, id).relies_on) == [arctic, bells]
    expect tab.screen().contains(arctic)

    insist(tab)
    expect ann.send(Server.claims.one(id)).consulted is :listed(_)
  })
}
