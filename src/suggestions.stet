// Sorts the experts on a claim's subject by whether they could be its second source.
import server/backend { User }
import ./access
import ./comparing { Connection, Standing }
import ./expert_cards { ExpertCard }
import ./experts
import ./independence
import ./records { Person }
import ./state { State }

pub data SetAside { expert: ExpertCard, connection: Connection }

// These have only willing experts, in order of name.
pub data Suggestions {
  independent: List<ExpertCard> = [],
  set_aside: List<SetAside> = [],
  namesakes: List<ExpertCard> = [],
  untraced: List<ExpertCard> = [],
}

spec fn is_candidate(db: State, consulted: Person, subject: Str, id: Text) -> Bool {
  expert = db.experts.row(id) else return false
  consulted != :listed(id) and expert.is_willing and expert.covers(subject)
}

spec fn Suggestions.has(self, id: Text) -> Bool {
  @independent.any(expert => expert.id == id)
    or @set_aside.any(entry => entry.expert.id == id)
    or @namesakes.any(expert => expert.id == id)
    or @untraced.any(expert => expert.id == id)
}

spec fn Suggestions.has_just_the_candidates(
  self,
  db: State,
  consulted: Person,
  subject: Str,
) -> Bool {
  every id: Text { @has(id) == is_candidate(db, consulted, subject, id) }
}

spec fn stands(db: State, consulted: Person, expert: ExpertCard, standing: Standing) -> Bool {
  expert.shows(db, expert.id) and standing.is_true_of(db, consulted, expert.id)
}

spec fn Suggestions.has_true_standings(self, db: State, consulted: Person) -> Bool {
  (every expert in @independent { stands(db, consulted, expert, :independent) })
    and (every it in @set_aside { stands(db, consulted, it.expert, :connected(it.connection)) })
    and (every expert in @namesakes { stands(db, consulted, expert, :namesake) })
    and (every expert in @untraced { stands(db, consulted, expert, :untraced) })
}

export query for_claim(user: User, db: State, id: Text) -> Suggestions {
  claim if succeeds {
    access.may_read_claim(db, user, id)
      and access.saved_claim(db, id) is some(asked)
      and result.has_just_the_candidates(db, asked.consulted, asked.subject)
      and result.has_true_standings(db, asked.consulted)
  }

  claim if access.may_read_claim(db, user, id)
      and access.saved_claim(db, id) is some(asked)
      and independence.is_on_record(db, asked.consulted) {
    succeeds
  }

  (_, saved) = access.visible_claim(db, user, id)
  suggest(db, saved.consulted, saved.subject)
}

fn suggest(db: State, consulted: Person, subject: Str) -> Suggestions {
  claim succeeds or not independence.is_on_record(db, consulted)
  claim if succeeds { result.has_just_the_candidates(db, consulted, subject) }
  claim if succeeds { result.has_true_standings(db, consulted) }

  var found = Suggestions {}
  everyone = expert_cards.all(db)
  for done, expert in everyone {
    invariant every id: Text {
      found.has(id)
        == (is_candidate(db, consulted, subject, id) and everyone[..done].any(it => it.id == id))
    }

    if consulted == :listed(expert.id) or not expert.is_willing { continue }
    if not experts.find(db, expert.id).covers(subject) { continue }

    match comparing.standing(db, consulted, expert.id) {
      :independent => found.independent.push(expert)
      :connected(connection) => found.set_aside.push(SetAside { expert, connection })
      :namesake => found.namesakes.push(expert)
      :untraced => found.untraced.push(expert)
    }
  }

  found
}
