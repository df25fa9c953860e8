// A new name or subject needs a letter or a digit. That isn't a rule of their types, since an
// earlier build saved some without, and those still have to be read and edited.
import calls
import ../share/spelling { has_letter_or_digit }
import ./state { State }

pub fn check_new_name(name: Str, earlier: Str?, field: Str = "name") {
  if earlier != name and not has_letter_or_digit(name) {
    fail calls.invalid("A name needs a letter or a digit.", field: field)
  }
}

// One that an expert already has isn't new, and the forms offer it.
pub fn check_new_subject(db: State, subject: Str) {
  if has_letter_or_digit(subject) { return }
  if not db.experts.all().values().any(expert => expert.subjects.any(own => own == subject)) {
    fail calls.invalid("A subject needs a letter or a digit.")
  }
}
