// A claim's first source who isn't on the list, as they're entered and shown.
import server/backend { Tx }
import ../share/picks { Picks }
import ./account
import ./names
import ./records { Name, Note, Position, Ruling, Unlisted }
import ./sources { SourceLabel }
import ./state { State }

// What a checker enters.
pub data UnlistedDetails { name: Name, position: Position, relies_on: Picks, note: Note }

pub data ShownReview { ruling: Ruling, editor: Text, reason: Text, answered_at: Moment }

pub data UnlistedCard {
  name: Text,
  position: Text,
  relies_on: List<SourceLabel>,
  note: Text,
  revision: Text,
  waiting_since: Moment,
  review: ShownReview?,
}

// An editor answers by the revision, so the card has to have all that it stands for.
pub spec fn UnlistedCard.shows(self, person: Unlisted) -> Bool {
  @name == person.name
    and @position == person.position
    and @relies_on.map(source => source.id) == person.relies_on
    and @note == person.note
    and @revision == person.revision
    and @review?.ruling == person.review?.ruling
}

pub fn card(db: State, person: Unlisted) -> UnlistedCard {
  claim result.shows(person)

  UnlistedCard {
    name: person.name,
    position: person.position,
    relies_on: sources.labels(db, person.relies_on),
    note: person.note,
    revision: person.revision,
    waiting_since: person.waiting_since,
    review: person.review.map(review => ShownReview {
      ruling: review.ruling,
      editor: account.name_of(db, review.editor_id),
      reason: review.reason,
      answered_at: review.answered_at,
    }),
  }
}

pub fn UnlistedDetails.new(person: Unlisted) -> UnlistedDetails {
  Unlisted { name, position, relies_on, note, .. } = person
  UnlistedDetails { name, position, relies_on: Picks { saved: relies_on }, note }
}

// Returns the person as they should be saved on an open claim. Any change erases an editor's
// answer.
pub fn checked(db: State, edit tx: Tx, entered: UnlistedDetails, earlier: Unlisted?) -> Unlisted {
  claim if succeeds {
    earlier == result
      or (result.review is none and every id in result.relies_on { db.sources.row(id) is not none })
  }

  claim if succeeds {
    entered.relies_on.makes(earlier?.relies_on else [], result.relies_on)
  }

  if earlier is some(person) and entered.describes(person) { return person }
  names.check_new_name(entered.name, earlier?.name, field: "unlisted.name")

  // A claim that's already waiting keeps its place.
  waiting_since = if earlier is some(person) and person.review is none {
    person.waiting_since
  } else {
    tx.now
  }

  Unlisted {
    name: entered.name,
    position: entered.position,
    relies_on: sources.checked_links(db, entered.relies_on.over(earlier?.relies_on else [])),
    note: entered.note,
    revision: tx.new_id(),
    waiting_since,
  }
}

fn UnlistedDetails.describes(self, person: Unlisted) -> Bool {
  @name == person.name
    and @position == person.position
    and @note == person.note
    and Set.of(@relies_on.over(person.relies_on)) == Set.of(person.relies_on)
}
