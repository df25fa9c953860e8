// Scenes run the real main on a simulated network, disk and clock.
import calls { Seen }
import test_tabs { BrowserTab, css }
import server/scenarios { TestClient, kill, start }
import ../share/picks { Picks }
import ./account { joined, signed_in }
import ./claims { ClaimDetails, add_claim, change_claim }
import ./experts { add_expert, change_expert }
import ./people { invited }
import ./progress { Stage }
import ./records { Answer, Ruling }
import ./requests
import ./reviews
import ./sample { editor_with_sample, expert_id }  // so that stet eval has it
import ./sources { add_study, pick, set_links }
import ./suggestions
import ./unlisted { UnlistedDetails, add_whitlock, person_on }

// Starts the server and runs a scene.
pub fn play(scene: fn()) {
  settings: [Str] = [
    "ADMIN_EMAIL=admin@example.com",
    "ADMIN_PASSWORD=a-password",
    "SMTP={scenarios.mail_relay_address("smtp")}",
    "MAIL_FROM=app@example.com",
    "SITE_URL=https://app.example",
  ]

  scenarios.run(main, settings: settings, scene)
}

// ## Every long form and every dialog

// Clicks its way from the first screen, so that Back stays within the page.
fn open_form(clicks: Str) -> BrowserTab {
  editor = editor_with_sample()
  _ = (add_claim(editor, "Naps help."), add_whitlock(editor))
  tab = editor.open_tab("/")
  for target in clicks.split_text(" > ") { tab.click(target) }
  tab
}

test "Back doesn't throw away what has been chosen in a form" with scenarios, test_tabs {
  clicks = each(
    "Check a claim",
    "Naps help. > Edit",
    "Later starts raise grades. > Trace them",
    "Experts > Add an expert",
    "Experts > Miriam Adler > Edit",
    "Sources > Add a source",
    "Sources > Forty Meadows field count > Edit",
  )
  play(() => {
    tab = open_form(clicks)
    if tab.is_visible("Subject") {
      tab.type("Subject", "Farming")
    } else {
      pick(tab, "Relies on", "Arctic Wristband Trial")
    }

    before = tab.screen()
    tab.back()  // A test's tab says no when it's asked whether to leave.
    expect tab.screen() == before
  })
}

test "a click beside a dialog doesn't throw away its note" with scenarios, test_tabs {
  clicks = each(
    "Naps help. > Request an introduction to Ingrid Solheim",
    "Naps help. > Record a finding",
    "Sources > Add a source",
    "Sources > Forty Meadows field count > Edit",
  )
  play(() => {
    tab = open_form(clicks)
    tab.type(css("dialog textarea"), "Keep this.")
    tab.point_at(css("dialog"), -10.0, -10.0)
    tab.pointer_down()
    tab.pointer_up()
    expect tab.screen().contains("Keep this.")
  })
}

// Enters something in just one of the dialog's fields, counting from 0. It's false if there's none.
fn fill_in(tab: BrowserTab, field: Int) -> Bool {
  fields = [
    "input[autofocus]", "select", "[role=combobox]", "[value=corrected]", "textarea",
  ].filter(it => tab.count(css("dialog {it}")) > 0)
  selector = fields.get(field) else return false
  target = css("dialog {selector}")
  match selector {
    "select" => tab.type(target, "Organization")
    "[role=combobox]" => pick(tab, target, "Arctic Wristband Trial")
    "[value=corrected]" => tab.click(target)
    else => tab.type(target, "Keep this.")
  }

  true
}

const every_dialog: List<Text> = [
  "Naps help. > Request an introduction to Ingrid Solheim",
  "Naps help. > Record a finding",
  "Sources > Add a source",
  "Sources > Forty Meadows field count > Edit",
  "Experts > Add an expert > Record a source that isn't listed",
  "Experts > Miriam Adler > Edit > Record a source that isn't listed",
  "Later starts raise grades. > Trace them > Record a source that isn't listed",
]

test "no number of Escapes loses what's in any field of a dialog, until that's agreed to"
    with scenarios, test_tabs {
  set_time_limit(5m)
  clicks = every_dialog[each(0..every_dialog.size)]
  play(() => {
    tab = open_form(clicks)
    (opener, blank) = (clicks.cut_last('>').1?.trim() else panic("no button"), tab.screen())
    var field = 0
    while fill_in(tab, field) {
      filled = tab.screen()
      for presses in [1, 3, 5] {
        for _ in 0..presses { tab.press("escape") }
        tab.click("Keep editing")
        expect tab.screen() == filled
      }

      tab.press("escape")
      tab.click("Discard")
      expect tab.count(css("dialog")) == 0
      tab.click(opener)
      expect tab.screen() == blank
      field += 1
    }

    expect field
      == if opener == "Record a finding" {
        2
      } else if opener.starts_with("Request") {
        1
      } else {
        4
      }

    tab.press("escape")
    expect tab.count(css("dialog")) == 0
  })
}

test "Cancel discards any form without a question" with scenarios, test_tabs {
  set_time_limit(5m)
  screens: List<Text> = [
    "Check a claim",
    "Naps help. > Edit",
    "Later starts raise grades. > Trace them",
    "Experts > Add an expert",
    "Experts > Miriam Adler > Edit",
  ]

  all = every_dialog + screens
  clicks = all[each(0..all.size)]
  play(() => {
    tab = open_form(clicks)
    if every_dialog.has(clicks) {
      expect fill_in(tab, 0)
      tab.click(css("dialog button", text: "Cancel"))
    } else {
      if tab.is_visible("Subject") {
        tab.type("Subject", "Farming")
      } else {
        pick(tab, "Relies on", "Arctic Wristband Trial")
      }

      tab.click("Cancel")
      expect not tab.is_visible("Cancel")
    }

    expect tab.count(css("dialog")) == 0 and tab.browser_messages().is_empty()
  })
}

// ## The server against a plain model
// Expert N relies on source N. Each of two checkers has one claim, and has consulted expert 0 to
// begin with.

type Number = Int where 0 <= it < 3
type Checker = Int where 0 <= it < 2

// An unlisted person, who may have an expert's name, and relies on one source or none.
data Outsider { namesake: Number?, source: Number? }

// `ask` and `consult` say if the editor answers at once, so that a few steps get a long way.
type Step =
  | ask(Checker, Number, Answer?)
  | decide_oldest(Answer)
  | withdraw_oldest
  | close_or_reopen(Checker)
  | toggle_link(Number, Number)
  | toggle_willing(Number)
  | toggle_disabled(Checker)
  | consult(Checker, Outsider?, is_traced: Bool)
  | review(Checker, Ruling, Number)
  | crash

type Steps = List<Step> where it.size <= 16

data Asked { id: Text, checker: Int, expert: Int, answer: Answer? = none }

data Model {
  links: List<(Int, Int)> = [],
  is_willing: List<Bool> = [true, true, true],
  is_closed: List<Bool> = [false, false],
  is_disabled: List<Bool> = [false, false],
  outsiders: List<Outsider?> = [none, none],
  rulings: List<Ruling?> = [none, none],
  requests: List<Asked> = [],
}

// With three sources, no chain needs more than two links.
fn Model.reaches(self, from: Int, to: Int) -> Bool {
  from == to or @links.any(((start, via)) => start == from and (via == to or @links.has((via, to))))
}

type Pile = independent | set_aside | namesake | untraced

fn Model.pile_of(self, checker: Int, expert: Int) -> Pile {
  first = @outsiders[checker] else Outsider { namesake: none, source: 0 }
  if first.namesake == expert { return :namesake }
  own = first.source else return :untraced
  if [0, 1, 2].any(source => @reaches(own, source) and @reaches(expert, source)) {
    return :set_aside
  }

  if @outsiders[checker] is none or @rulings[checker] == :traced { :independent } else { :untraced }
}

fn Model.is_suggested(self, checker: Int, expert: Int) -> Bool {
  @is_willing[expert] and @pile_of(checker, expert) is :independent
}

fn Model.awaits_tracing(self, checker: Int) -> Bool {
  @outsiders[checker] is not none and @rulings[checker] is none and not @is_closed[checker]
}

const checker_names: List<Text> = ["ann", "bo"]

data Desk {
  editor: TestClient,
  checkers: List<TestClient>,
  checker_ids: List<Text>,
  sources: List<Text>,
  experts: List<Text>,
  claims: List<Text>,
}

fn Desk.new() -> Desk {
  editor = signed_in("admin")
  accounts = checker_names.map(name => invited(name))
  (checkers, checker_ids) = (accounts.map(it => it.0), accounts.map(it => it.1))
  source_ids = List.filled_by(3, n => add_study(editor, "{n}"))
  expert_ids = List.filled_by(3, n => add_expert(editor, "{n}", [source_ids[n]]))
  details = ClaimDetails {
    statement: "Bees dance.",
    consulted_id: expert_ids[0],
    subject: "Bees",
    story: "",
    due: none,
  }

  claim_ids = checkers.map(checker => checker.send(Server.claims.add(details)))
  Desk {
    editor,
    checkers,
    checker_ids,
    sources: source_ids,
    experts: expert_ids,
    claims: claim_ids,
  }
}

fn Desk.take_step(edit self, edit model: Model, step: Step) {
  oldest = model.requests.find_where(it => it.answer is none)
  match step {
    // A disabled checker is signed out.
    :ask(checker, _, _) | :close_or_reopen(checker) | :consult(checker, _, _)
      if model.is_disabled[checker] => {}
    :ask(checker, expert, answer) => @ask(edit model, checker, expert, answer)
    :decide_oldest(answer) => if oldest is some(i) { @decide(edit model, i, answer) }
    :withdraw_oldest => if oldest is some(i) and not model.is_disabled[model.requests[i].checker] {
      request = model.requests.remove(i)
      @checkers[request.checker].send(Server.requests.withdraw(request.id))
    }
    :close_or_reopen(checker) => @close_or_reopen(edit model, checker)
    :toggle_link(from, to) => if from != to { @toggle_link(edit model, from, to) }
    :toggle_willing(expert) => {
      model.is_willing[expert] = not model.is_willing[expert]
      change_expert(@editor, @experts[expert], it => { it.is_willing = not it.is_willing })
    }
    :toggle_disabled(checker) => {
      is_disabled = not model.is_disabled[checker]
      model.is_disabled[checker] = is_disabled
      @editor.send(Server.people.set_disabled(@checker_ids[checker], is_disabled))
      if not is_disabled { @checkers[checker] = signed_in(checker_names[checker]) }
    }
    :consult(checker, outsider, is_traced) => {
      @consult(edit model, checker, outsider)
      if is_traced and outsider?.source is some(source) {
        @review(edit model, checker, :traced, source)
      }
    }
    :review(checker, ruling, source) => @review(edit model, checker, ruling, source)
    :crash => {
      kill()
      start([])
    }
  }
}

fn Desk.ask(self, edit model: Model, checker: Int, expert: Int, answer: Answer?) {
  asking = Server.requests.ask(@claims[checker], @experts[expert], "")
  is_repeat = model.requests.any(
    it => it.checker == checker and it.expert == expert and it.answer != :refused
  )
  if is_repeat or model.is_closed[checker] or not model.is_suggested(checker, expert) {
    expect @checkers[checker].send(asking) fails e and e.kind is :invalid
    return
  }

  model.requests.push(Asked { id: @checkers[checker].send(asking), checker, expert })
  if answer is some(given) { @decide(edit model, model.requests.size - 1, given) }
}

fn Desk.decide(self, edit model: Model, position: Int, answer: Answer) {
  deciding = Server.requests.decide(model.requests[position].id, answer, "Noted.")
  Asked { checker, expert, .. } = model.requests[position]
  if answer is :granted
      and (model.is_disabled[checker] or not model.is_suggested(checker, expert)) {
    expect @editor.send(deciding) fails e and e.kind is :invalid
    return
  }

  @editor.send(deciding)
  model.requests[position].answer = answer
}

fn Desk.consult(self, edit model: Model, checker: Int, outsider: Outsider?) {
  person = outsider.map(it => UnlistedDetails {
    name: if it.namesake is some(number) { " {number}" } else { "Dana" },
    position: "",
    relies_on: Picks { added: if it.source is some(number) { [@sources[number]] } else { [] } },
    note: "",
  })

  is_change = outsider != model.outsiders[checker]
  is_fixed = model.requests.any(it => it.checker == checker)
  may_save = not model.is_closed[checker] and not (is_change and is_fixed)
  change_claim(@checkers[checker], @claims[checker], it => {
    var picks = it.unlisted?.relies_on else Picks {}
    picks.choose(person?.relies_on.added else [])
    it.unlisted = person.map(entered => UnlistedDetails { ..entered, relies_on: picks })
    it.consulted_id = if person is none { @experts[0] } else { none }
  }) catch refusal {
    expect not may_save and refusal.kind is :invalid
    return
  }

  expect may_save
  if is_change {
    (model.outsiders[checker], model.rulings[checker]) = (outsider, none)
  }
}

fn Desk.review(self, edit model: Model, checker: Int, ruling: Ruling, source: Number) {
  outsider = model.outsiders[checker] else return
  (id, revision) = (@claims[checker], person_on(@editor, @claims[checker]).revision)
  if ruling is :traced {
    @editor.send(Server.reviews.trace(id, revision, [@sources[source]]))
    model.outsiders[checker] = Outsider { ..outsider, source }
  } else if model.awaits_tracing(checker) {
    @editor.send(Server.reviews.send_back(id, revision, "Noted."))
  } else {
    expect @editor.send(Server.reviews.send_back(id, revision, "Noted.")) fails e
      and e.kind is :invalid
    return
  }

  model.rulings[checker] = ruling
}

fn Desk.close_or_reopen(self, edit model: Model, checker: Int) {
  client = @checkers[checker]
  seen = Seen.of(client.send(Server.claims.one(@claims[checker])).saved)
  model.is_closed[checker] = not model.is_closed[checker]
  if model.is_closed[checker] {
    client.send(Server.claims.close(seen, :confirmed, ""))
    model.requests.retain(it => it.checker != checker or it.answer is not none)
  } else {
    client.send(Server.claims.reopen(seen))
  }
}

fn Desk.toggle_link(self, edit model: Model, from: Int, to: Int) {
  if model.links.find((from, to)) is some(i) {
    model.links.remove(i)
  } else {
    model.links.push((from, to))
  }

  relies_on = model.links.filter(link => link.0 == from).map(link => @sources[link.1])
  set_links(@editor, @sources[from], relies_on)
}

fn Desk.compare(self, model: Model, checker: Int) {
  (client, claim_id) = (@checkers[checker], @claims[checker])
  own = model.requests.filter(it => it.checker == checker)
  expect client.send(Server.introductions.for_claim(claim_id))
      .map(it => (it.id, it.decision?.answer))
    == own.reversed().map(it => (it.id, it.answer))
  expect client.send(Server.introductions.waiting()).map(it => it.id)
    == own.filter(it => it.answer is none).map(it => it.id)
  expect client.send(Server.introductions.decided(0)).cards.map(it => it.id).sorted()
    == own.filter(it => it.answer is not none).map(it => it.id)
  expect client.send(Server.introductions.waiting_count())
    == own.count(it => it.answer is none) + if model.awaits_tracing(checker) { 1 } else { 0 }

  found = client.send(Server.suggestions.for_claim(claim_id))
  piles = [found.independent, found.set_aside.map(it => it.expert), found.namesakes, found.untraced]
  candidates =
    [0, 1, 2].filter(n => model.is_willing[n] and (n > 0 or model.outsiders[checker] is not none))
  for i, pile in Pile.all {
    expect piles[i].map(it => it.id)
      == candidates.filter(n => model.pile_of(checker, n) == pile).map(n => @experts[n])
  }

  granted = own.filter(it => it.answer == :granted).map(it => it.expert)
  stages = client.send(Server.progress.mine()).map(it => it.stage)
  expect (stages == [Stage.introduced])
    == granted.any(expert => model.pile_of(checker, expert) is :independent)
  for expert, id in @experts {
    contact = client.send(Server.experts.profile(id)).contact
    if granted.has(expert) and model.is_willing[expert] {
      expect contact?.email == "{expert}@experts.example"
    } else {
      expect contact is none
    }
  }
}

test "the server agrees with a plain model of tracing, requests and grants" (steps: Steps)
    with scenarios {
  set_time_limit(5m)
  play(() => {
    var desk = Desk(), model = Model {}
    for step in steps {
      desk.take_step(edit model, step)
      for checker in 0..2 {
        if not model.is_disabled[checker] { desk.compare(model, checker) }
      }

      expect desk.editor.send(Server.introductions.waiting()).map(it => (it.id, it.checker_id))
        == model.requests
          .filter(it => it.answer is none)
          .map(it => (it.id, desk.checker_ids[it.checker]))
      expect desk.editor.send(Server.reviews.waiting()).map(it => it.saved.id).sorted()
        == [0, 1].filter(n => model.awaits_tracing(n)).map(n => desk.claims[n])
    }
  })
}
