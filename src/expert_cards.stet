// A listed expert, as every screen shows them. A card never has contact details.
import extra/text_order
import ./experts
import ./sources { SourceLabel }
import ./state { State }

// What anyone who is signed in may know about an expert.
pub data ExpertCard {
  key id: Text,
  name: Text,
  position: Text,
  subjects: List<Text>,
  relies_on: List<SourceLabel>,
  is_willing: Bool,
}

// Whether the card names this expert, and is right about their being willing.
pub spec fn ExpertCard.shows(self, db: State, id: Str) -> Bool {
  expert = db.experts.row(id) else return false
  @id == id and @name == expert.name and @is_willing == expert.is_willing
}

pub fn card(db: State, id: Str) -> ExpertCard {
  claim succeeds == (db.experts.row(id) is not none)
  claim if succeeds { result.shows(db, id) }

  expert = experts.find(db, id)
  ExpertCard {
    id,
    name: expert.name,
    position: expert.position,
    subjects: expert.subjects.map(subject => Text(subject)),
    relies_on: sources.labels(db, expert.relies_on),
    is_willing: expert.is_willing,
  }
}

// These are in order of name.
pub fn all(db: State) -> List<ExpertCard> {
  claim succeeds and every shown in result { shown.shows(db, shown.id) }
  claim succeeds and every id: Text {
    if db.experts.row(id) is not none { result.any(shown => shown.id == id) }
  }

  var cards = db.experts.all().keys().map(id => card(db, id))
  text_order.sort_by(edit cards, expert => expert.name)
  cards
}
