// How two experts stand to each other, in the form that the page shows.
import calls
import server/backend { User }
import ./access
import ./claims { FirstSource }
import ./expert_cards { ExpertCard }
import ./experts
import ./independence { are_apart, is_traced, may_be_the_same, own_sources, share_a_source }
import ./records { Person }
import ./source_map { SourceMap }
import ./sources { SourceLabel }
import ./state { State }
import ./trails { is_chain }

// `first` and `second` are the sources that lie between each expert and the one that they share.
pub data Connection { first: List<SourceLabel>, second: List<SourceLabel>, shared: SourceLabel }

pub type Standing = independent | untraced | namesake | connected(Connection)

pub data Comparison { first: FirstSource, second: ExpertCard, standing: Standing, map: SourceMap }

spec fn Comparison.shows(self, db: State, first: Person, second_id: Str) -> Bool {
  @first.shows(db, first)
    and @second.shows(db, second_id)
    and @standing.is_true_of(db, first, second_id)
    and @map.shows(db, [first, :listed(second_id)])
}

// Whether the records bear out what's said of a first source and an expert.
pub spec fn Standing.is_true_of(self, db: State, first: Person, second_id: Str) -> Bool {
  if are_apart(db, first, second_id) { return self is :independent }
  if may_be_the_same(db, first, second_id) { return self is :namesake }
  match self {
    :independent | :namesake => false
    :untraced => (not is_traced(db, first) or not is_traced(db, :listed(second_id)))
      and not share_a_source(db, first, second_id)
    :connected(drawn) => leads_to(db, first, drawn.first, drawn.shared)
      and leads_to(db, :listed(second_id), drawn.second, drawn.shared)
  }
}

// One side of a drawing. Each box has its source's own name, and the one above it relies on it.
spec fn leads_to(db: State, person: Person, between: [SourceLabel], shared: SourceLabel) -> Bool {
  is_chain(db.sources, own_sources(db, person), between.map(source => source.id) + [shared.id])
    and shared.is_on_record(db)
    and every source in between { source.is_on_record(db) }
}

export query compare(_user: User, db: State, first_id: Text, second_id: Text) -> Comparison {
  claim succeeds
    == (first_id != second_id
      and db.experts.row(first_id) is not none
      and db.experts.row(second_id) is not none)
  claim if succeeds { result.shows(db, :listed(first_id), second_id) }

  if first_id == second_id { fail calls.invalid("Choose two different experts.") }
  comparison(db, :listed(first_id), second_id)
}

// Compares a claim's first source with an expert, which is the only way to compare an unlisted one.
export query for_claim(user: User, db: State, id: Text, second_id: Text) -> Comparison {
  claim if succeeds {
    access.may_read_claim(db, user, id)
      and access.saved_claim(db, id) is some(asked)
      and result.shows(db, asked.consulted, second_id)
  }

  (_, saved) = access.visible_claim(db, user, id)
  if saved.consulted == :listed(second_id) { fail calls.invalid("Choose two different experts.") }
  comparison(db, saved.consulted, second_id)
}

fn comparison(db: State, first: Person, second_id: Str) -> Comparison {
  claim succeeds == (independence.is_on_record(db, first) and db.experts.row(second_id) is not none)
  claim if succeeds { result.shows(db, first, second_id) }

  Comparison {
    first: claims.first_source(db, first),
    second: expert_cards.card(db, second_id),
    standing: standing(db, first, second_id),
    map: source_map.of_people(db, [first, :listed(second_id)]),
  }
}

// This is worked out afresh each time, so it follows every change to the list.
pub fn standing(db: State, first: Person, second_id: Str) -> Standing {
  claim succeeds == (independence.is_on_record(db, first) and db.experts.row(second_id) is not none)
  claim if succeeds { result.is_true_of(db, first, second_id) }

  verdict = independence.verdict_on(db, first, second_id) else fail experts.not_listed()
  match verdict {
    :independent => :independent
    :untraced => :untraced
    :namesake => :namesake
    :connected(first_chain, second_chain) => :connected(connection(db, first_chain, second_chain))
  }
}

fn connection(db: State, first: [Text], second: [Text]) -> Connection {
  Connection {
    first: sources.labels(db, first[..first.size - 1]),
    second: sources.labels(db, second[..second.size - 1]),
    shared: sources.label(db, first[first.size - 1]),
  }
}
