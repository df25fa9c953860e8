// Which names an expert, a source, an unlisted person or a subject may be given. Which names count
// as the same is up to share/spelling.stet.
import calls
import ../share/spelling { has_letter_or_digit, spelling_key }
import ./state { State }

// ## A letter or a digit
// That isn't a rule of the types, since an earlier build saved some names without one, and those
// still have to be read and edited.

pub fn check_new_name(name: Str, earlier: Str?, field: Str = "name") {
  if earlier != name and not has_letter_or_digit(name) {
    fail calls.invalid("A name needs a letter or a digit.", field: field)
  }
}

// One that an expert already has isn't new, and the forms offer it.
pub fn check_new_subject(db: State, subject: Str) {
  if has_letter_or_digit(subject) { return }
  if not db.experts.all().values().any(expert => expert.subjects.any(own => own == subject)) {
    fail calls.invalid("A subject needs a letter or a digit.")
  }
}

// ## Names that are already listed

// A source that was entered twice would hide the connections that pass through it.
pub fn check_source_is_unique(db: State, id: Str, name: Str) {
  if db.sources.find(it => it.name, spelling_key(name)) is some((other_id, _)) and other_id != id {
    fail calls.invalid("A source with that name is already on the list.", field: "name")
  }
}

// Whether each likeness to another expert was either there before, or is a confirmed namesake's.
pub spec fn may_be_listed(
  db: State,
  id: Str,
  name: Str,
  position: Str,
  different_from: [Text],
) -> Bool {
  keeps_name = db.experts.row(id) is some(saved) and saved.is_named(name)
  keeps_both = db.experts.row(id) is some(saved) and saved.is_listed_as(name, position)
  every other_id: Text {
    if other_id != id and db.experts.row(other_id) is some(other) and other.is_named(name) {
      (keeps_name or different_from.has(other_id))
        and (keeps_both or not other.is_listed_as(name, position))
    }
  }
}

// An expert who was entered twice could be offered as their own second source.
pub fn check_namesakes(db: State, id: Str, name: Str, position: Str, different_from: [Text]) {
  claim succeeds == may_be_listed(db, id, name, position, different_from)

  earlier = db.experts.get(id)
  if earlier is some(saved) and saved.is_listed_as(name, position) { return }

  namesakes = db.experts_named(name)
  if namesakes.first_where(((_, other)) => other.is_listed_as(name, position)) is some((_, twin)) {
    in_brackets = if twin.position.is_blank() { "" } else { " ({twin.position})" }
    fail calls.invalid("{twin.name}{in_brackets} is already on the list.", field: "name")
  }

  if earlier is some(saved) and saved.is_named(name) { return }
  if namesakes.any(((other_id, _)) => not different_from.has(other_id)) {
    fail calls.invalid("Another expert has this name. Confirm that this is a different person.")
      .with_code("namesake")
  }
}
