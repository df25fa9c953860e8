// How two experts stand to each other, in the form that the page shows.
import calls
import server/backend { User }
import ./experts { ExpertCard }
import ./independence
import ./source_map { SourceMap }
import ./sources { SourceLabel }
import ./state { State }

// `first` and `second` are the sources that lie between each expert and the one that they share.
pub data Connection { first: List<SourceLabel>, second: List<SourceLabel>, shared: SourceLabel }

pub type Standing = independent | untraced | connected(Connection)

pub data Comparison { first: ExpertCard, second: ExpertCard, standing: Standing, map: SourceMap }

export query compare(_user: User, db: State, first_id: Text, second_id: Text) -> Comparison {
  if first_id == second_id { fail calls.invalid("Choose two different experts.") }
  Comparison {
    first: experts.card(db, first_id),
    second: experts.card(db, second_id),
    standing: standing(db, first_id, second_id),
    map: source_map.of_experts(db, [first_id, second_id]),
  }
}

// This is worked out afresh each time, so it follows every change to the list.
pub fn standing(db: State, first_id: Str, second_id: Str) -> Standing {
  claim if succeeds and result is :independent {
    db.experts.row(first_id) is some(one)
      and db.experts.row(second_id) is some(other)
      and independence.judge(db.sources, one.relies_on, other.relies_on) is :independent
  }

  (first, second) = (experts.find(db, first_id), experts.find(db, second_id))
  match independence.judge(db.sources, first.relies_on, second.relies_on) {
    :independent => :independent
    :untraced => :untraced
    :connected(first_chain, second_chain) => :connected(connection(db, first_chain, second_chain))
  }
}

fn connection(db: State, first: [Text], second: [Text]) -> Connection {
  Connection {
    first: sources.labels(db, first[..first.size - 1]),
    second: sources.labels(db, second[..second.size - 1]),
    shared: sources.label(db, first[first.size - 1]),
  }
}
