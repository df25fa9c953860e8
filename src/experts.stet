// The list of experts: the calls that read and change it, and how an expert is saved. Their parts
// are in expert_cards.stet, expert_subjects.stet, contacts.stet and names.stet.
import calls { Edit, Seen }
import server/backend { Staff, Tx, User }
import ../share/picks { Picks }
import ./access
import ./contacts { ContactDetails, DirectoryEntry, contact_for, is_contact_for }
import ./expert_cards { ExpertCard }
import ./expert_subjects
import ./names
import ./records { Expert, Name, Person, Position }
import ./source_map { SourceMap }
import ./sources
import ./state { State }

// What an editor enters.
pub data ExpertDetails {
  name: Name,
  position: Position,
  subjects: Picks,
  relies_on: Picks,
  is_willing: Bool,
  contact: ContactDetails,
}

// `contact` is none for someone who may not see it.
pub data ExpertProfile { card: ExpertCard, map: SourceMap, contact: ContactDetails? }

// ## Reading

export query list(_user: User, db: State) -> List<ExpertCard> { expert_cards.all(db) }

export query directory(user: User, db: State) -> List<DirectoryEntry> {
  claim succeeds and contacts.has_only_visible(db, user, result)
  claim succeeds and contacts.has_all_visible(db, user, result)

  contacts.directory_for(db, user)
}

export query profile(user: User, db: State, id: Text) -> ExpertProfile {
  claim succeeds == (db.experts.row(id) is not none)
  claim if succeeds {
    result.card.shows(db, id) and result.map.shows(db, [:listed(id)])
  }

  claim if succeeds { is_contact_for(db, user, id, result.contact) }

  ExpertProfile {
    card: expert_cards.card(db, id),
    map: source_map.of_people(db, [:listed(id)]),
    contact: contact_for(db, user, id),
  }
}

export query subjects(_user: User, db: State) -> List<Text> { expert_subjects.all(db) }

export query details(user: User, db: State, id: Text) -> ExpertDetails {
  claim if succeeds { is_contact_for(db, user, id, result.contact) }

  saved_details(db, user, id)
}

fn saved_details(db: State, user: User, id: Str) -> ExpertDetails {
  access.check_is_editor(user)
  expert = find(db, id)
  ExpertDetails {
    name: expert.name,
    position: expert.position,
    subjects: Picks { saved: expert.subjects.map(subject => Text(subject)) },
    relies_on: Picks { saved: expert.relies_on },
    is_willing: expert.is_willing,
    contact: contact_for(db, user, id) else panic("every expert is saved with contact details"),
  }
}

pub fn not_listed() -> calls.CallError { calls.not_found("That expert isn't on the list.") }

pub fn find(db: State, id: Str) -> Expert { db.experts.get(id) else fail not_listed() }

pub fn name_of(db: State, person: Person) -> Text {
  match person {
    :listed(id) => find(db, id).name
    :unlisted(unlisted) => unlisted.name
  }
}

// ## Saving

// `different_from` has the ids of the namesakes whom the editor has confirmed to be other people. A
// plain yes would also cover one who was added after they looked.
export mutation add(
  _editor: Staff,
  edit db: State,
  edit tx: Tx,
  expert: ExpertDetails,
  different_from: List<Text> = [],
) -> Text {
  claim if succeeds {
    is_saved_as(old db, db, result, expert)
      and names.may_be_listed(old db, result, expert.name, expert.position, different_from)
  }

  id = tx.new_id()
  save(edit db, id, expert, different_from)
  id
}

export mutation update(
  user: User,
  edit db: State,
  id: Text,
  change: Edit<ExpertDetails>,
  different_from: List<Text> = [],
) -> ExpertDetails {
  claim if succeeds { is_contact_for(db, user, id, result.contact) }
  claim if succeeds and change.over(saved_details(old db, user, id)) returns entered {
    is_saved_as(old db, db, id, entered)
      and names.may_be_listed(old db, id, entered.name, entered.position, different_from)
  }

  expert = change.over(saved_details(db, user, id))
  save(edit db, id, expert, different_from)
  saved_details(db, user, id)
}

export mutation delete(_editor: Staff, edit db: State, seen: Seen<ExpertCard>) {
  id = seen.value.id
  seen.check_unchanged(expert_cards.card(db, id))
  if db.count_mentions_of(id) > 0 {
    fail calls.invalid(
      "They're part of a fact-check, so they can't be deleted. Mark them as not willing instead."
    )
  }

  db.experts.remove(id)
  db.contacts.remove(id)
}

// Whether the name, position, sources and willingness that an editor entered are what's on record.
spec fn is_saved_as(before: State, db: State, id: Str, entered: ExpertDetails) -> Bool {
  db.experts.row(id) is some(saved)
    and saved.name == entered.name
    and saved.position == entered.position
    and saved.is_willing == entered.is_willing
    and entered.relies_on.makes(before.experts.row(id)?.relies_on else [], saved.relies_on)
}

pub fn save(edit db: State, id: Str, expert: ExpertDetails, different_from: [Text] = []) {
  claim if succeeds { is_saved_as(old db, db, id, expert) }

  earlier = db.experts.get(id)
  names.check_new_name(expert.name, earlier?.name)
  names.check_namesakes(db, id, expert.name, expert.position, different_from)
  if expert.is_willing { contacts.check_is_reachable(expert.contact) }

  earlier_subjects = (earlier?.subjects else []).map(subject => Text(subject))
  row = Expert {
    name: expert.name,
    position: expert.position,
    subjects: expert_subjects.checked(db, expert.subjects.over(earlier_subjects)),
    relies_on: sources.checked_links(db, expert.relies_on.over(earlier?.relies_on else [])),
    is_willing: expert.is_willing,
  }

  db.experts.put(id, row)
  contacts.save(edit db, id, expert.contact)
}
