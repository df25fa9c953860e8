// What becomes of the links when someone else saves while a form is open.
import test_tabs { BrowserTab, css }
import server/scenarios { TestClient, wait }
import ./account { joined }
import ./claims
import ./comparing { open_comparison }
import ./controls { pick }
import ./experts { set_sources }
import ./main { play }
import ./people { invited }
import ./reviews { trace_with }
import ./sample { editor_with_sample, expert_id, source_id }
import ./sources { SourceLabel, set_links }
import ./suggestions { names_under }
import ./unlisted { add_whitlock, change_person, person_on, unlisted_switch }

with scenarios, test_tabs

const arctic = "Arctic Wristband Trial"
const bells = "Later Bells study (2019)"
const cohort = "Northfield Teen Sleep Cohort"
const meadows = "Forty Meadows field count"
const polar = "Polar Chronobiology Lab"
const picker = css("input[aria-label='Relies on']")

fn names_of(sources: [SourceLabel]) -> List<Text> { sources.map(it => it.name).sorted() }

fn ids_of(client: TestClient, names: [Str]) -> List<Text> {
  names.map(name => source_id(client, name))
}

// Saves, and gives the answer that keeps one's own change to whatever the form asks.
fn insist(tab: BrowserTab, save: Str = "Save") {
  for _ in 0..2 {
    for answer in ["Keep mine", "Keep my changes"] {
      if tab.is_visible(answer) { tab.click(answer) }
    }

    if tab.is_visible(save) { tab.click(save) }
  }

  expect not tab.is_visible(save)
}

test "two editors each add a source to an expert, and she has both" {
  play(() => {
    (editor, (eve, _)) = (editor_with_sample(), invited("eve", :editor))
    id = expert_id(editor, "Solheim")
    tab = editor.open_tab("/experts/{id}/edit")
    pick(tab, "Relies on", meadows)
    set_sources(eve, id, ids_of(eve, [arctic, bells]))
    insist(tab)
    expect names_of(eve.send(Server.experts.profile(id)).card.relies_on) == [arctic, meadows, bells]
    expect open_comparison(editor, "Solheim", "Adler").texts(css(".meeting a")) == [bells]
  })
}

test "two editors each give an expert a subject, and she has both" {
  play(() => {
    editors = [editor_with_sample(), invited("eve", :editor).0]
    id = expert_id(editors[0], "Adler")
    tabs = editors.map(editor => editor.open_tab("/experts/{id}/edit"))
    tabs[0].type("Subjects", "Farming,")
    tabs[1].type("Subjects", "Dreams,")
    tabs[1].click("Remove: Education")
    for tab in tabs { insist(tab) }
    expect tabs[1].texts(css(".badges .badge")) == ["Sleep", "Farming", "Dreams"]
  })
}

test "a link that another editor adds to a source stays, whatever is added or taken off beside it" {
  is_adding = each(true, false)
  play(() => {
    (editor, (eve, _)) = (editor_with_sample(), invited("eve", :editor))
    id = source_id(editor, arctic)
    tab = editor.open_tab("/sources/{id}")
    tab.click("Edit")
    if is_adding { pick(tab, "Relies on", meadows) } else { tab.click("Remove: {polar}") }
    set_links(eve, id, ids_of(eve, [polar, cohort]))
    insist(tab)
    expected: List<Text> = if is_adding { [meadows, cohort, polar] } else { [cohort] }
    expect names_of(eve.send(Server.sources.profile(id)).relies_on) == expected
  })
}

test "a checker who only turns the switch off and on isn't asked, and the tracing stays" {
  has_heard = each(true, false)
  play(() => {
    (editor, ann) = (editor_with_sample(), joined("ann"))
    id = add_whitlock(ann)
    tab = ann.open_tab("/claims/{id}/edit")
    tab.click(unlisted_switch)
    tab.type("Story (optional)", "May issue")
    if not has_heard { tab.set_network(:offline) }
    trace_with(editor, id, [bells, arctic])
    traced = person_on(ann, id)
    wait(15s)
    tab.click(unlisted_switch)
    tab.set_network(:ok)
    tab.click("Save")
    expect not tab.is_visible("Keep mine") and tab.is_visible("Remove: {arctic}")

    tab.click("Save")
    expect ann.send(Server.claims.one(id)).saved.details.story == "May issue"
    expect person_on(ann, id) == traced
    expect names_under(tab, "Set aside").has("Ingrid Solheim")
  })
}

test "a checker who picks a listed expert instead is shown the links that go with the person" {
  play(() => {
    (editor, ann) = (editor_with_sample(), joined("ann"))
    id = add_whitlock(ann)
    tab = ann.open_tab("/claims/{id}/edit")
    tab.click(unlisted_switch)
    tab.type("Expert already consulted", "adler")
    tab.click(css("[role=option]"))
    trace_with(editor, id, [bells, arctic])
    tab.click("Save")
    expect names_of(person_on(ann, id).relies_on) == [arctic, bells]
    expect tab.screen().contains(arctic)

    insist(tab)
    expect ann.send(Server.claims.one(id)).consulted is :listed(_)
  })
}

test "a checker who is stopped from dropping the person can go back to them, and the tracing stays" {
  clicks: List<Text> = each(
    ["Keep mine", unlisted_switch],
    [unlisted_switch, "Keep mine"],
    [unlisted_switch, "Use theirs"],
    ["Use theirs"],
  )
  play(() => {
    (editor, ann) = (editor_with_sample(), joined("ann"))
    id = add_whitlock(ann)
    tab = ann.open_tab("/claims/{id}/edit")
    tab.click(unlisted_switch)
    tab.type("Expert already consulted", "adler")
    tab.click(css("[role=option]"))
    trace_with(editor, id, [bells, arctic])
    traced = person_on(ann, id)
    tab.click("Save")
    for target in clicks { tab.click(target) }
    expect not tab.is_visible("Keep mine")
    insist(tab)
    expect person_on(ann, id) == traced
  })
}

test "a hidden person comes back as they now stand, with the checker's own pick" {
  has_picked = each(false, true)
  play(() => {
    (editor, ann) = (editor_with_sample(), joined("ann"))
    id = add_whitlock(ann)
    tab = ann.open_tab("/claims/{id}/edit")
    if has_picked { pick(tab, "Relies on", meadows) }
    tab.click(unlisted_switch)
    if not has_picked {
      change_person(ann, id, it => { it.name = "Dina Whitlock" })
    }

    trace_with(editor, id, [arctic])
    wait(15s)
    tab.click(unlisted_switch)
    tab.click("Save")
    expect not tab.is_visible("Keep mine")

    insist(tab)
    person = person_on(ann, id)
    expected: List<Text> = if has_picked { [arctic, meadows] } else { [arctic] }
    expect names_of(person.relies_on) == expected and (person.review is none) == has_picked
  })
}

// ## Any edits by two people, in each form that has links

type Form = expert | source | claim | tracing
type Choice = Int where 0 <= it < 3

// Each of `mine` and `theirs` adds a source, or takes it off if it's there. `switch` is the
// claim's.
type Step = mine(Choice) | theirs(Choice) | switch | go_offline | catch_up
type Steps = List<Step> where 2 <= it.size <= 7

// The sources that the steps choose from. Each record starts with the first, and always has Bells.
const choices: List<Text> = [polar, meadows, cohort]

data Record { form: Form, editor: TestClient, id: Text }

fn Record.new(form: Form, editor: TestClient, author: TestClient) -> Record {
  id = match form {
    :expert => expert_id(editor, "Solheim")
    :source => source_id(editor, arctic)
    :claim | :tracing => add_whitlock(author)
  }

  Record { form, editor, id }
}

fn Record.links(self) -> List<Text> {
  names_of(match @form {
    :expert => @editor.send(Server.experts.profile(@id)).card.relies_on
    :source => @editor.send(Server.sources.profile(@id)).relies_on
    :claim | :tracing => person_on(@editor, @id).relies_on
  })
}

fn Record.link_to(self, names: [Text]) {
  words = names.map(name => name[..])
  match @form {
    :expert => set_sources(@editor, @id, ids_of(@editor, words))
    :source => set_links(@editor, @id, ids_of(@editor, words))
    :claim | :tracing => trace_with(@editor, @id, words)
  }
}

fn Record.open_form(self, author: TestClient) -> BrowserTab {
  tab = author.open_tab(match @form {
    :expert => "/experts/{@id}/edit"
    :source => "/sources/{@id}"
    :claim => "/claims/{@id}/edit"
    :tracing => "/claims/{@id}/trace"
  })

  if @form is :source { tab.click("Edit") }
  tab
}

fn edit_together(form: Form, steps: [Step]) {
  play(() => {
    (editor, (eve, _)) = (editor_with_sample(), invited("eve", :editor))
    record = Record(form, editor, eve)
    record.link_to([bells, polar])
    tab = record.open_form(eve)

    // Whether each person last added a source or took it off, and all that either ever took off.
    var mine = Map<Text, Bool>(), theirs = Map<Text, Bool>()
    var i_took_off = Set<Text>(), they_took_off = Set<Text>()
    for step in steps {
      match step {
        :mine(choice) if tab.is_visible(picker) => {
          name = choices[choice]
          mine[name] = not tab.is_visible("Remove: {name}")
          if mine[name] { pick(tab, "Relies on", name) } else { tab.click("Remove: {name}") }
          if not mine[name] { i_took_off.add(name) }
        }
        :theirs(choice) => {
          (name, links) = (choices[choice], record.links())
          theirs[name] = not links.has(name)
          record.link_to(if theirs[name] { links + [name] } else { links.filter(it => it != name) })
          if not theirs[name] { they_took_off.add(name) }
          wait(5s)
        }
        :switch if form is :claim => tab.click(unlisted_switch)
        :go_offline => tab.set_network(:offline)
        :catch_up => {
          tab.set_network(:ok)
          wait(30s)
        }
        else => continue
      }
    }

    if not tab.is_visible(picker) { tab.click(unlisted_switch) }
    tab.set_network(:ok)
    before = record.links()
    insist(tab, if form is :tracing { "Confirm sources" } else { "Save" })

    after = record.links()
    for name in choices + [Text(bells)] {
      if before.has(name) and not i_took_off.has(name) { expect after.has(name) }
      if not before.has(name) and not mine.has(name) { expect not after.has(name) }
      if mine.get(name) == true and not they_took_off.has(name) { expect after.has(name) }
      if mine.get(name) == false and not theirs.has(name) { expect not after.has(name) }
    }
  })
}

test "a save keeps both people's additions, and removes only what its author took off" (
  form: Form,
  steps: Steps,
) {
  set_time_limit(5m)
  edit_together(form, steps)
}

test "so it does in each form when both people add a source and one takes another off" {
  set_time_limit(2m)
  form = each(Form.expert, Form.source, Form.claim, Form.tracing)
  steps: List<Step> = each(
    [:mine(0), :mine(1), :switch, :theirs(2), :switch],
    [:mine(1), :go_offline, :theirs(0), :theirs(2)],
  )
  edit_together(form, steps)
}
