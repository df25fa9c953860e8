// The studies and organizations that experts rely on.
import calls { Edit, Seen }
import fields
import extra/text_order
import server/backend { Staff, Tx, User }
import ../share/picks { Picks }
import ./expert_cards { ExpertCard }
import ./names
import ./records { Name, Note, Source, SourceKind }
import ./state { State }
import ./trails { trail_from }

// Enough to name a source and link to it.
pub data SourceLabel { key id: Text, name: Text, kind: SourceKind }

// The counts are of direct links, and leave out unlisted people.
pub data SourceRow { key id: Text, name: Text, kind: SourceKind, relies_on: Int, relied_on_by: Int }
pub SourceRow is fields.Fields

// What an editor enters.
pub data SourceDetails { name: Name, kind: SourceKind, note: Note, relies_on: Picks }

pub data SavedSource { id: Text, source: SourceDetails }

pub data SourceProfile {
  saved: SavedSource,
  relies_on: List<SourceLabel>,
  relying_sources: List<SourceLabel>,
  reached_by: List<ExpertCard>,  // at any depth
}

export query list(_user: User, db: State) -> List<SourceRow> {
  var rows = List<SourceRow>()
  for id, source in db.sources.all().to_map() {
    rows.push(SourceRow {
      id,
      name: source.name,
      kind: source.kind,
      relies_on: source.relies_on.size,
      relied_on_by: db.count_relying_on(id),
    })
  }

  text_order.sort_by(edit rows, row => row.name)
  rows
}

export query profile(_user: User, db: State, id: Text) -> SourceProfile {
  source = find(db, id)
  SourceProfile {
    saved: SavedSource { id, source },
    relies_on: labels(db, source.relies_on.saved),
    relying_sources: labels(db, db.sources.all_with_key(it => it.relies_on, id).keys()),
    reached_by: expert_cards.all(db).filter(expert => {
      trail_from(db.sources, expert.relies_on.map(it => it.id)).has(id)
    }),
  }
}

// A link that's dropped on its way to the store would make two experts seem independent.
spec fn has_links(before: State, db: State, id: Str, entered: Picks) -> Bool {
  db.sources.row(id) is some(saved)
    and entered.makes(before.sources.row(id)?.relies_on else [], saved.relies_on)
}

export mutation add(_editor: Staff, edit db: State, edit tx: Tx, source: SourceDetails) -> Text {
  claim if succeeds { has_links(old db, db, result, source.relies_on) }

  id = tx.new_id()
  db.sources.insert(id, checked(db, id, source))
  id
}

export mutation update(
  _editor: Staff,
  edit db: State,
  id: Text,
  change: Edit<SourceDetails>,
) -> SourceDetails {
  claim if succeeds and change.over(find(old db, id)) returns entered {
    has_links(old db, db, id, entered.relies_on)
  }

  source = checked(db, id, change.over(find(db, id)))
  db.sources.put(id, source)
  find(db, id)
}

export mutation delete(_editor: Staff, edit db: State, seen: Seen<SavedSource>) {
  id = seen.value.id
  seen.check_unchanged(SavedSource { id, source: find(db, id) })
  if db.count_relying_on(id) > 0 or db.is_held_by_a_claim(id) {
    fail calls.invalid("This source is still relied on. Deleting it could hide a connection.")
  }

  db.sources.remove(id)
}

pub spec fn SourceLabel.is_on_record(self, db: State) -> Bool {
  db.sources.row(@id) is some(source) and @name == source.name and @kind == source.kind
}

pub fn label(db: State, id: Str) -> SourceLabel {
  source = db.sources.get(id) else panic("a source that's relied on isn't removed")
  SourceLabel { id, name: source.name, kind: source.kind }
}

pub fn labels(db: State, ids: [Text]) -> List<SourceLabel> {
  claim result.map(source => source.id) == ids
  claim every source in result { source.is_on_record(db) }

  ids.map(id => label(db, id))
}

// Drops any repeats, and refuses a source that was deleted while the form was open.
pub fn checked_links(db: State, ids: [Text]) -> List<Text> {
  claim succeeds == every id in ids { db.sources.row(id) is not none }
  claim if succeeds {
    every id: Text { result.has(id) == ids.has(id) }
  }

  var links = List<Text>()
  for id in Set.of(ids) {
    if not db.sources.has(id) {
      fail calls.invalid("One of those sources has been deleted. Remove it, and save again.")
    }

    links.push(id)
  }

  links
}

fn find(db: State, id: Str) -> SourceDetails {
  Source { name, kind, note, relies_on } =
    db.sources.get(id) else fail calls.not_found("That source isn't on the list.")
  SourceDetails { name, kind, note, relies_on: Picks { saved: relies_on } }
}

// Returns the source as it should be saved.
fn checked(db: State, id: Str, source: SourceDetails) -> Source {
  earlier = db.sources.get(id)
  names.check_new_name(source.name, earlier?.name)
  names.check_source_is_unique(db, id, source.name)

  links = source.relies_on.over(earlier?.relies_on else [])
  if links.has(id) { fail calls.invalid("A source can't rely on itself.") }
  Source {
    name: source.name,
    kind: source.kind,
    note: source.note,
    relies_on: checked_links(db, links),
  }
}
