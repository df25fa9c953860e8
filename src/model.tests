// The server against a plain model. Expert N relies on source N. Each of two checkers has one
// claim, and has consulted expert 0 to begin with.
import server/scenarios { TestClient, kill, start }
import ../share/picks { Picks }
import ./account { signed_in }
import ./claims { ClaimDetails, change_claim, close_claim, reopen_claim }
import ./experts { add_expert, change_expert }
import ./introductions
import ./main { play }
import ./people { invited }
import ./progress { Stage }
import ./records { Answer, Ruling }
import ./requests
import ./reviews
import ./sources { add_study, set_links }
import ./suggestions
import ./unlisted { UnlistedDetails, person_on }

type Number = Int where 0 <= it < 3
type Checker = Int where 0 <= it < 2

// An unlisted person, who may have an expert's name, and relies on one source or none.
data Outsider { namesake: Number?, source: Number? }

// `ask` and `consult` say if the editor answers at once, so that a few steps get a long way.
type Step =
  | ask(Checker, Number, Answer?)
  | decide_oldest(Answer)
  | withdraw_oldest
  | close_or_reopen(Checker)
  | toggle_link(Number, Number)
  | toggle_willing(Number)
  | toggle_disabled(Checker)
  | consult(Checker, Outsider?, is_traced: Bool)
  | review(Checker, Ruling, Number)
  | crash

type Steps = List<Step> where it.size <= 16

data Asked { id: Text, checker: Int, expert: Int, answer: Answer? = none }

data Model {
  links: List<(Int, Int)> = [],
  is_willing: List<Bool> = [true, true, true],
  is_closed: List<Bool> = [false, false],
  is_disabled: List<Bool> = [false, false],
  outsiders: List<Outsider?> = [none, none],
  rulings: List<Ruling?> = [none, none],
  requests: List<Asked> = [],
}

// With three sources, no chain needs more than two links.
fn Model.reaches(self, from: Int, to: Int) -> Bool {
  from == to or @links.any(((start, via)) => start == from and (via == to or @links.has((via, to))))
}

type Pile = independent | set_aside | namesake | untraced

fn Model.pile_of(self, checker: Int, expert: Int) -> Pile {
  first = @outsiders[checker] else Outsider { namesake: none, source: 0 }
  if first.namesake == expert { return :namesake }
  own = first.source else return :untraced
  if [0, 1, 2].any(source => @reaches(own, source) and @reaches(expert, source)) {
    return :set_aside
  }

  if @outsiders[checker] is none or @rulings[checker] == :traced { :independent } else { :untraced }
}

fn Model.is_suggested(self, checker: Int, expert: Int) -> Bool {
  @is_willing[expert] and @pile_of(checker, expert) is :independent
}

fn Model.awaits_tracing(self, checker: Int) -> Bool {
  @outsiders[checker] is not none and @rulings[checker] is none and not @is_closed[checker]
}

const checker_names: List<Text> = ["ann", "bo"]

data Desk {
  editor: TestClient,
  checkers: List<TestClient>,
  checker_ids: List<Text>,
  sources: List<Text>,
  experts: List<Text>,
  claims: List<Text>,
}

fn Desk.new() -> Desk {
  editor = signed_in("admin")
  accounts = checker_names.map(name => invited(name))
  (checkers, checker_ids) = (accounts.map(it => it.0), accounts.map(it => it.1))
  source_ids = List.filled_by(3, n => add_study(editor, "{n}"))
  expert_ids = List.filled_by(3, n => add_expert(editor, "{n}", [source_ids[n]]))
  details = ClaimDetails {
    statement: "Bees dance.",
    consulted_id: expert_ids[0],
    subject: "Bees",
    story: "",
    due: none,
  }

  claim_ids = checkers.map(checker => checker.send(Server.claims.add(details)))
  Desk {
    editor,
    checkers,
    checker_ids,
    sources: source_ids,
    experts: expert_ids,
    claims: claim_ids,
  }
}

fn Desk.take_step(edit self, edit model: Model, step: Step) {
  oldest = model.requests.find_where(it => it.answer is none)
  match step {
    // A disabled checker is signed out.
    :ask(checker, _, _) | :close_or_reopen(checker) | :consult(checker, _, _)
      if model.is_disabled[checker] => {}
    :ask(checker, expert, answer) => @ask(edit model, checker, expert, answer)
    :decide_oldest(answer) => if oldest is some(i) { @decide(edit model, i, answer) }
    :withdraw_oldest => if oldest is some(i) and not model.is_disabled[model.requests[i].checker] {
      request = model.requests.remove(i)
      @checkers[request.checker].send(Server.requests.withdraw(request.id))
    }
    :close_or_reopen(checker) => @close_or_reopen(edit model, checker)
    :toggle_link(from, to) => if from != to { @toggle_link(edit model, from, to) }
    :toggle_willing(expert) => {
      model.is_willing[expert] = not model.is_willing[expert]
      change_expert(@editor, @experts[expert], it => { it.is_willing = not it.is_willing })
    }
    :toggle_disabled(checker) => {
      is_disabled = not model.is_disabled[checker]
      model.is_disabled[checker] = is_disabled
      @editor.send(Server.people.set_disabled(@checker_ids[checker], is_disabled))
      if not is_disabled { @checkers[checker] = signed_in(checker_names[checker]) }
    }
    :consult(checker, outsider, is_traced) => {
      @consult(edit model, checker, outsider)
      if is_traced and outsider?.source is some(source) {
        @review(edit model, checker, :traced, source)
      }
    }
    :review(checker, ruling, source) => @review(edit model, checker, ruling, source)
    :crash => {
      kill()
      start([])
    }
  }
}

fn Desk.ask(self, edit model: Model, checker: Int, expert: Int, answer: Answer?) {
  asking = Server.requests.ask(@claims[checker], @experts[expert], "")
  is_repeat = model.requests.any(
    it => it.checker == checker and it.expert == expert and it.answer != :refused
  )
  if is_repeat or model.is_closed[checker] or not model.is_suggested(checker, expert) {
    expect @checkers[checker].send(asking) fails e and e.kind is :invalid
    return
  }

  model.requests.push(Asked { id: @checkers[checker].send(asking), checker, expert })
  if answer is some(given) { @decide(edit model, model.requests.size - 1, given) }
}

fn Desk.decide(self, edit model: Model, position: Int, answer: Answer) {
  deciding = Server.requests.decide(model.requests[position].id, answer, "Noted.")
  Asked { checker, expert, .. } = model.requests[position]
  if answer is :granted
      and (model.is_disabled[checker] or not model.is_suggested(checker, expert)) {
    expect @editor.send(deciding) fails e and e.kind is :invalid
    return
  }

  @editor.send(deciding)
  model.requests[position].answer = answer
}

fn Desk.consult(self, edit model: Model, checker: Int, outsider: Outsider?) {
  person = outsider.map(it => UnlistedDetails {
    name: if it.namesake is some(number) { " {number}" } else { "Dana" },
    position: "",
    relies_on: Picks { added: if it.source is some(number) { [@sources[number]] } else { [] } },
    note: "",
  })

  is_change = outsider != model.outsiders[checker]
  is_fixed = model.requests.any(it => it.checker == checker)
  may_save = not model.is_closed[checker] and not (is_change and is_fixed)
  change_claim(@checkers[checker], @claims[checker], it => {
    var picks = it.unlisted?.relies_on else Picks {}
    picks.choose(person?.relies_on.added else [])
    it.unlisted = person.map(entered => UnlistedDetails { ..entered, relies_on: picks })
    it.consulted_id = if person is none { @experts[0] } else { none }
  }) catch refusal {
    expect not may_save and refusal.kind is :invalid
    return
  }

  expect may_save
  if is_change {
    (model.outsiders[checker], model.rulings[checker]) = (outsider, none)
  }
}

fn Desk.review(self, edit model: Model, checker: Int, ruling: Ruling, source: Number) {
  outsider = model.outsiders[checker] else return
  (id, revision) = (@claims[checker], person_on(@editor, @claims[checker]).revision)
  if ruling is :traced {
    @editor.send(Server.reviews.trace(id, revision, [@sources[source]]))
    model.outsiders[checker] = Outsider { ..outsider, source }
  } else if model.awaits_tracing(checker) {
    @editor.send(Server.reviews.send_back(id, revision, "Noted."))
  } else {
    expect @editor.send(Server.reviews.send_back(id, revision, "Noted.")) fails e
      and e.kind is :invalid
    return
  }

  model.rulings[checker] = ruling
}

fn Desk.close_or_reopen(self, edit model: Model, checker: Int) {
  (client, id) = (@checkers[checker], @claims[checker])
  model.is_closed[checker] = not model.is_closed[checker]
  if model.is_closed[checker] {
    close_claim(client, id)
    model.requests.retain(it => it.checker != checker or it.answer is not none)
  } else {
    reopen_claim(client, id)
  }
}

fn Desk.toggle_link(self, edit model: Model, from: Int, to: Int) {
  if model.links.find((from, to)) is some(i) {
    model.links.remove(i)
  } else {
    model.links.push((from, to))
  }

  relies_on = model.links.filter(link => link.0 == from).map(link => @sources[link.1])
  set_links(@editor, @sources[from], relies_on)
}

fn Desk.compare(self, model: Model, checker: Int) {
  (client, claim_id) = (@checkers[checker], @claims[checker])
  own = model.requests.filter(it => it.checker == checker)
  expect client.send(Server.introductions.for_claim(claim_id))
      .map(it => (it.id, it.decision?.answer))
    == own.reversed().map(it => (it.id, it.answer))
  expect client.send(Server.introductions.waiting()).map(it => it.id)
    == own.filter(it => it.answer is none).map(it => it.id)
  expect client.send(Server.introductions.decided(0)).cards.map(it => it.id).sorted()
    == own.filter(it => it.answer is not none).map(it => it.id)
  expect client.send(Server.introductions.waiting_count())
    == own.count(it => it.answer is none) + if model.awaits_tracing(checker) { 1 } else { 0 }

  found = client.send(Server.suggestions.for_claim(claim_id))
  piles = [found.independent, found.set_aside.map(it => it.expert), found.namesakes, found.untraced]
  candidates =
    [0, 1, 2].filter(n => model.is_willing[n] and (n > 0 or model.outsiders[checker] is not none))
  for i, pile in Pile.all {
    expect piles[i].map(it => it.id)
      == candidates.filter(n => model.pile_of(checker, n) == pile).map(n => @experts[n])
  }

  granted = own.filter(it => it.answer == :granted).map(it => it.expert)
  stages = client.send(Server.progress.mine()).map(it => it.stage)
  expect (stages == [Stage.introduced])
    == granted.any(expert => model.pile_of(checker, expert) is :independent)
  for expert, id in @experts {
    contact = client.send(Server.experts.profile(id)).contact
    if granted.has(expert) and model.is_willing[expert] {
      expect contact?.email == "{expert}@experts.example"
    } else {
      expect contact is none
    }
  }
}

test "the server agrees with a plain model of tracing, requests and grants" (steps: Steps)
    with scenarios {
  set_time_limit(5m)
  play(() => {
    var desk = Desk(), model = Model {}
    for step in steps {
      desk.take_step(edit model, step)
      for checker in 0..2 {
        if not model.is_disabled[checker] { desk.compare(model, checker) }
      }

      expect desk.editor.send(Server.introductions.waiting()).map(it => (it.id, it.checker_id))
        == model.requests
          .filter(it => it.answer is none)
          .map(it => (it.id, desk.checker_ids[it.checker]))
      expect desk.editor.send(Server.reviews.waiting()).map(it => it.saved.id).sorted()
        == [0, 1].filter(n => model.awaits_tracing(n)).map(n => desk.claims[n])
    }
  })
}
