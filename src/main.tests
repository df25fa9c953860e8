// Scenes run the real main on a simulated network, disk and clock.
import calls { Seen }
import test_tabs { BrowserTab, css }
import server/scenarios { TestClient, kill, start }
import ./account { joined, signed_in }
import ./claims { ClaimDetails, add_claim }
import ./experts { add_expert, change_expert }
import ./people { invited }
import ./progress { Stage }
import ./records { Answer }
import ./requests
import ./sample { editor_with_sample, expert_id }  // so that stet eval has it
import ./sources { add_study, pick, set_links }
import ./suggestions
import ./unlisted { add_whitlock }

// Starts the server and runs a scene.
pub fn play(scene: fn()) {
  settings: [Str] = [
    "ADMIN_EMAIL=admin@example.com",
    "ADMIN_PASSWORD=a-password",
    "SMTP={scenarios.mail_relay_address("smtp")}",
    "MAIL_FROM=app@example.com",
    "SITE_URL=https://app.example",
  ]

  scenarios.run(main, settings: settings, scene)
}

// ## Every long form and every dialog

// Clicks its way from the first screen, so that Back stays within the page.
fn open_form(clicks: Str) -> BrowserTab {
  editor = editor_with_sample()
  _ = (add_claim(editor, "Naps help."), add_whitlock(editor))
  tab = editor.open_tab("/")
  for target in clicks.split_text(" > ") { tab.click(target) }
  tab
}

test "Back doesn't throw away what has been chosen in a form" with scenarios, test_tabs {
  clicks = each(
    "Check a claim",
    "Naps help. > Edit",
    "Later starts raise grades. > Trace them",
    "Experts > Add an expert",
    "Experts > Miriam Adler > Edit",
    "Sources > Add a source",
    "Sources > Forty Meadows field count > Edit",
  )
  play(() => {
    tab = open_form(clicks)
    if tab.is_visible("Subject") {
      tab.type("Subject", "Farming")
    } else {
      pick(tab, "Relies on", "Arctic Wristband Trial")
    }

    before = tab.screen()
    tab.back()  // A test's tab says no when it's asked whether to leave.
    expect tab.screen() == before
  })
}

test "a click beside a dialog doesn't throw away its note" with scenarios, test_tabs {
  clicks = each(
    "Naps help. > Request an introduction to Ingrid Solheim",
    "Naps help. > Record a finding",
    "Sources > Add a source",
    "Sources > Forty Meadows field count > Edit",
  )
  play(() => {
    tab = open_form(clicks)
    tab.type(css("dialog textarea"), "Keep this.")
    tab.point_at(css("dialog"), -10.0, -10.0)
    tab.pointer_down()
    tab.pointer_up()
    expect tab.screen().contains("Keep this.")
  })
}

// ## The server against a plain model
// Expert N relies on source N. Each of two checkers has one claim, and has consulted expert 0.

type Number = Int where 0 <= it < 3
type Checker = Int where 0 <= it < 2

// `ask` has the editor's answer if that comes at once, so that a few steps get a long way.
type Step =
  | ask(Checker, Number, Answer?)
  | decide_oldest(Answer)
  | withdraw_oldest
  | close_or_reopen(Checker)
  | toggle_link(Number, Number)
  | toggle_willing(Number)
  | toggle_disabled(Checker)
  | crash

type Steps = List<Step> where it.size <= 16

data Asked { id: Text, checker: Int, expert: Int, answer: Answer? = none }

data Model {
  links: List<(Int, Int)> = [],
  is_willing: List<Bool> = [true, true, true],
  is_closed: List<Bool> = [false, false],
  is_disabled: List<Bool> = [false, false],
  requests: List<Asked> = [],
}

// With three sources, no chain needs more than two links.
fn Model.reaches(self, from: Int, to: Int) -> Bool {
  from == to or @links.any(((start, via)) => start == from and (via == to or @links.has((via, to))))
}

fn Model.is_independent(self, expert: Int) -> Bool {
  not [0, 1, 2].any(source => @reaches(0, source) and @reaches(expert, source))
}

fn Model.is_suggested(self, expert: Int) -> Bool { @is_willing[expert] and @is_independent(expert) }

const checker_names: List<Text> = ["ann", "bo"]

data Desk {
  editor: TestClient,
  checkers: List<TestClient>,
  checker_ids: List<Text>,
  sources: List<Text>,
  experts: List<Text>,
  claims: List<Text>,
}

fn Desk.new() -> Desk {
  editor = signed_in("admin")
  accounts = checker_names.map(name => invited(name))
  (checkers, checker_ids) = (accounts.map(it => it.0), accounts.map(it => it.1))
  source_ids = List.filled_by(3, n => add_study(editor, "{n}"))
  expert_ids = List.filled_by(3, n => add_expert(editor, "{n}", [source_ids[n]]))
  details = ClaimDetails {
    statement: "Bees dance.",
    consulted_id: expert_ids[0],
    subject: "Bees",
    story: "",
    due: none,
  }

  claim_ids = checkers.map(checker => checker.send(Server.claims.add(details)))
  Desk {
    editor,
    checkers,
    checker_ids,
    sources: source_ids,
    experts: expert_ids,
    claims: claim_ids,
  }
}

fn Desk.take_step(edit self, edit model: Model, step: Step) {
  oldest = model.requests.find_where(it => it.answer is none)
  match step {
    // A disabled checker is signed out.
    :ask(checker, _, _) | :close_or_reopen(checker) if model.is_disabled[checker] => {}
    :ask(checker, expert, answer) => @ask(edit model, checker, expert, answer)
    :decide_oldest(answer) => if oldest is some(i) { @decide(edit model, i, answer) }
    :withdraw_oldest => if oldest is some(i) and not model.is_disabled[model.requests[i].checker] {
      request = model.requests.remove(i)
      @checkers[request.checker].send(Server.requests.withdraw(request.id))
    }
    :close_or_reopen(checker) => @close_or_reopen(edit model, checker)
    :toggle_link(from, to) => if from != to { @toggle_link(edit model, from, to) }
    :toggle_willing(expert) => {
      model.is_willing[expert] = not model.is_willing[expert]
      change_expert(@editor, @experts[expert], it => { it.is_willing = not it.is_willing })
    }
    :toggle_disabled(checker) => {
      is_disabled = not model.is_disabled[checker]
      model.is_disabled[checker] = is_disabled
      @editor.send(Server.people.set_disabled(@checker_ids[checker], is_disabled))
      if not is_disabled { @checkers[checker] = signed_in(checker_names[checker]) }
    }
    :crash => {
      kill()
      start([])
    }
  }
}

fn Desk.ask(self, edit model: Model, checker: Int, expert: Int, answer: Answer?) {
  asking = Server.requests.ask(@claims[checker], @experts[expert], "")
  is_repeat = model.requests.any(
    it => it.checker == checker and it.expert == expert and it.answer != :refused
  )
  if is_repeat or model.is_closed[checker] or not model.is_suggested(expert) {
    expect @checkers[checker].send(asking) fails e and e.kind is :invalid
    return
  }

  model.requests.push(Asked { id: @checkers[checker].send(asking), checker, expert })
  if answer is some(given) { @decide(edit model, model.requests.size - 1, given) }
}

fn Desk.decide(self, edit model: Model, position: Int, answer: Answer) {
  deciding = Server.requests.decide(model.requests[position].id, answer, "Noted.")
  Asked { checker, expert, .. } = model.requests[position]
  if answer is :granted and (model.is_disabled[checker] or not model.is_suggested(expert)) {
    expect @editor.send(deciding) fails e and e.kind is :invalid
    return
  }

  @editor.send(deciding)
  model.requests[position].answer = answer
}

fn Desk.close_or_reopen(self, edit model: Model, checker: Int) {
  client = @checkers[checker]
  seen = Seen.of(client.send(Server.claims.one(@claims[checker])).saved)
  model.is_closed[checker] = not model.is_closed[checker]
  if model.is_closed[checker] {
    client.send(Server.claims.close(seen, :confirmed, ""))
    model.requests.retain(it => it.checker != checker or it.answer is not none)
  } else {
    client.send(Server.claims.reopen(seen))
  }
}

fn Desk.toggle_link(self, edit model: Model, from: Int, to: Int) {
  if model.links.find((from, to)) is some(i) {
    model.links.remove(i)
  } else {
    model.links.push((from, to))
  }

  relies_on = model.links.filter(link => link.0 == from).map(link => @sources[link.1])
  set_links(@editor, @sources[from], relies_on)
}

fn Desk.compare(self, model: Model, checker: Int) {
  (client, claim_id) = (@checkers[checker], @claims[checker])
  own = model.requests.filter(it => it.checker == checker)
  expect client.send(Server.introductions.for_claim(claim_id))
      .map(it => (it.id, it.decision?.answer))
    == own.reversed().map(it => (it.id, it.answer))
  expect client.send(Server.introductions.waiting()).map(it => it.id)
    == own.filter(it => it.answer is none).map(it => it.id)
  expect client.send(Server.introductions.decided(0)).cards.map(it => it.id).sorted()
    == own.filter(it => it.answer is not none).map(it => it.id)
  expect client.send(Server.suggestions.for_claim(claim_id)).independent.map(it => it.id)
    == [1, 2].filter(expert => model.is_suggested(expert)).map(expert => @experts[expert])

  granted = own.filter(it => it.answer == :granted).map(it => it.expert)
  stages = client.send(Server.progress.mine()).map(it => it.stage)
  expect (stages == [Stage.introduced]) == granted.any(expert => model.is_independent(expert))
  for expert, id in @experts {
    contact = client.send(Server.experts.profile(id)).contact
    if granted.has(expert) and model.is_willing[expert] {
      expect contact?.email == "{expert}@experts.example"
    } else {
      expect contact is none
    }
  }
}

test "the server agrees with a plain model of requests and grants" (steps: Steps) with scenarios {
  set_time_limit(5m)
  play(() => {
    var desk = Desk(), model = Model {}
    for step in steps {
      desk.take_step(edit model, step)
      for checker in 0..2 {
        if not model.is_disabled[checker] { desk.compare(model, checker) }
      }

      expect desk.editor.send(Server.introductions.waiting()).map(it => (it.id, it.checker_id))
        == model.requests
          .filter(it => it.answer is none)
          .map(it => (it.id, desk.checker_ids[it.checker]))
    }
  })
}
