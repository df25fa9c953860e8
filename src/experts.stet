// The list of experts, with their subjects and the sources that they rely on.
import calls { Edit, Seen }
import unicode
import extra/text_order
import server/backend { Staff, Tx, User }
import ../share/picks { Picks }
import ../share/spelling { spelling_key }
import ./access
import ./contacts { ContactDetails, DirectoryEntry, contact_for, is_contact_for }
import ./names
import ./records { Expert, Name, Person, Position, Subject }
import ./source_map { SourceMap }
import ./sources { SourceLabel }
import ./state { State }

// What anyone who is signed in may know about an expert.
pub data ExpertCard {
  key id: Text,
  name: Text,
  position: Text,
  subjects: List<Text>,
  relies_on: List<SourceLabel>,
  is_willing: Bool,
}

// What an editor enters.
pub data ExpertDetails {
  name: Name,
  position: Position,
  subjects: Picks,
  relies_on: Picks,
  is_willing: Bool,
  contact: ContactDetails,
}

// `contact` is none for someone who may not see it.
pub data ExpertProfile { card: ExpertCard, map: SourceMap, contact: ContactDetails? }

export query list(_user: User, db: State) -> List<ExpertCard> { all_cards(db) }

export query directory(user: User, db: State) -> List<DirectoryEntry> {
  claim succeeds and contacts.has_only_visible(db, user, result)
  claim succeeds and contacts.has_all_visible(db, user, result)

  contacts.directory_for(db, user)
}

export query profile(user: User, db: State, id: Text) -> ExpertProfile {
  claim succeeds == (db.experts.row(id) is not none)
  claim if succeeds {
    result.card.shows(db, id) and result.map.shows(db, [:listed(id)])
  }

  claim if succeeds { is_contact_for(db, user, id, result.contact) }

  ExpertProfile {
    card: card(db, id),
    map: source_map.of_people(db, [:listed(id)]),
    contact: contact_for(db, user, id),
  }
}

// Every subject that an expert has, in the first spelling that it was given.
export query subjects(_user: User, db: State) -> List<Text> {
  var all = distinct_subjects(db.experts.all().values().flat_map(expert => expert.subjects))
  text_order.sort_by(edit all, subject => subject)
  all.map(subject => Text(subject))
}

export query details(user: User, db: State, id: Text) -> ExpertDetails {
  claim if succeeds { is_contact_for(db, user, id, result.contact) }

  saved_details(db, user, id)
}

// `different_from` has the ids of the namesakes whom the editor has confirmed to be other people. A
// plain yes would also cover one who was added after they looked.
export mutation add(
  _editor: Staff,
  edit db: State,
  edit tx: Tx,
  expert: ExpertDetails,
  different_from: List<Text> = [],
) -> Text {
  claim if succeeds {
    is_saved_as(old db, db, result, expert)
      and names.may_be_listed(old db, result, expert.name, expert.position, different_from)
  }

  id = tx.new_id()
  save(edit db, id, expert, different_from)
  id
}

export mutation update(
  user: User,
  edit db: State,
  id: Text,
  change: Edit<ExpertDetails>,
  different_from: List<Text> = [],
) -> ExpertDetails {
  claim if succeeds { is_contact_for(db, user, id, result.contact) }
  claim if succeeds and change.over(saved_details(old db, user, id)) returns entered {
    is_saved_as(old db, db, id, entered)
      and names.may_be_listed(old db, id, entered.name, entered.position, different_from)
  }

  expert = change.over(saved_details(db, user, id))
  save(edit db, id, expert, different_from)
  saved_details(db, user, id)
}

export mutation delete(_editor: Staff, edit db: State, seen: Seen<ExpertCard>) {
  id = seen.value.id
  seen.check_unchanged(card(db, id))
  if db.count_mentions_of(id) > 0 {
    fail calls.invalid(
      "They're part of a fact-check, so they can't be deleted. Mark them as not willing instead."
    )
  }

  db.experts.remove(id)
  db.contacts.remove(id)
}

pub fn not_listed() -> calls.CallError { calls.not_found("That expert isn't on the list.") }

pub fn find(db: State, id: Str) -> Expert { db.experts.get(id) else fail not_listed() }

pub fn name_of(db: State, person: Person) -> Text {
  match person {
    :listed(id) => find(db, id).name
    :unlisted(unlisted) => unlisted.name
  }
}

// Whether the card names this expert, and is right about their being willing.
pub spec fn ExpertCard.shows(self, db: State, id: Str) -> Bool {
  expert = db.experts.row(id) else return false
  @id == id and @name == expert.name and @is_willing == expert.is_willing
}

pub fn card(db: State, id: Str) -> ExpertCard {
  claim succeeds == (db.experts.row(id) is not none)
  claim if succeeds { result.shows(db, id) }

  expert = find(db, id)
  ExpertCard {
    id,
    name: expert.name,
    position: expert.position,
    subjects: expert.subjects.map(subject => Text(subject)),
    relies_on: sources.labels(db, expert.relies_on),
    is_willing: expert.is_willing,
  }
}

// These are in order of name.
pub fn all_cards(db: State) -> List<ExpertCard> {
  claim succeeds and every shown in result { shown.shows(db, shown.id) }
  claim succeeds and every id: Text {
    if db.experts.row(id) is not none { result.any(shown => shown.id == id) }
  }

  var cards = db.experts.all().keys().map(id => card(db, id))
  text_order.sort_by(edit cards, expert => expert.name)
  cards
}

fn saved_details(db: State, user: User, id: Str) -> ExpertDetails {
  access.check_is_editor(user)
  expert = find(db, id)
  ExpertDetails {
    name: expert.name,
    position: expert.position,
    subjects: Picks { saved: expert.subjects.map(subject => Text(subject)) },
    relies_on: Picks { saved: expert.relies_on },
    is_willing: expert.is_willing,
    contact: contact_for(db, user, id) else panic("every expert is saved with contact details"),
  }
}

// Whether the name, position, sources and willingness that an editor entered are what's on record.
spec fn is_saved_as(before: State, db: State, id: Str, entered: ExpertDetails) -> Bool {
  db.experts.row(id) is some(saved)
    and saved.name == entered.name
    and saved.position == entered.position
    and saved.is_willing == entered.is_willing
    and entered.relies_on.makes(before.experts.row(id)?.relies_on else [], saved.relies_on)
}

pub fn save(edit db: State, id: Str, expert: ExpertDetails, different_from: [Text] = []) {
  claim if succeeds { is_saved_as(old db, db, id, expert) }

  earlier = db.experts.get(id)
  names.check_new_name(expert.name, earlier?.name)
  names.check_namesakes(db, id, expert.name, expert.position, different_from)
  if expert.is_willing { contacts.check_is_reachable(expert.contact) }

  earlier_subjects = (earlier?.subjects else []).map(subject => Text(subject))
  row = Expert {
    name: expert.name,
    position: expert.position,
    subjects: checked_subjects(db, expert.subjects.over(earlier_subjects)),
    relies_on: sources.checked_links(db, expert.relies_on.over(earlier?.relies_on else [])),
    is_willing: expert.is_willing,
  }

  db.experts.put(id, row)
  contacts.save(edit db, id, expert.contact)
}

fn checked_subjects(db: State, typed: [Text]) -> List<Subject> {
  if typed.is_empty() { fail calls.invalid("Give the expert at least one subject.") }
  distinct_subjects(typed.map(text => {
    subject = Subject.of(Text(unicode.trim(text)))
      else fail calls.invalid("A subject needs 1 to 60 characters.")
    names.check_new_subject(db, subject)
    subject
  }))
}

fn distinct_subjects(all: [Subject]) -> List<Subject> {
  var by_key = Map<Text, Subject>()
  for subject in all { _ = by_key.get_or_insert(spelling_key(subject), subject) }

  by_key.values()
}
