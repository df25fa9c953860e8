// Sorts the experts on a claim's subject by whether they could be its second source.
import server/backend { User }
import ./access
import ./comparing { Connection }
import ./experts { ExpertCard }
import ./independence { are_independent }
import ./state { State }

pub data SetAside { expert: ExpertCard, connection: Connection }

// These have only willing experts, in order of name.
pub data Suggestions {
  independent: List<ExpertCard> = [],
  set_aside: List<SetAside> = [],
  untraced: List<ExpertCard> = [],
}

export query for_claim(user: User, db: State, id: Text) -> Suggestions {
  (_, saved) = access.visible_claim(db, user, id)
  suggest(db, saved.consulted_id, saved.subject)
}

fn suggest(db: State, consulted_id: Str, subject: Str) -> Suggestions {
  claim if succeeds {
    every expert in result.independent { are_independent(db, consulted_id, expert.id) }
  }

  var found = Suggestions {}
  for expert in experts.all_cards(db) {
    if expert.id == consulted_id or not expert.is_willing { continue }
    if not experts.find(db, expert.id).covers(subject) { continue }

    match comparing.standing(db, consulted_id, expert.id) {
      :independent => found.independent.push(expert)
      :connected(connection) => found.set_aside.push(SetAside { expert, connection })
      :untraced => found.untraced.push(expert)
    }
  }

  found
}
