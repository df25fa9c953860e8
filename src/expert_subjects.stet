// The subjects that experts can speak to. Those have no table, and are only on the experts.
import calls
import unicode
import extra/text_order
import ../share/spelling { spelling_key }
import ./names
import ./records { Subject }
import ./state { State }

// Every subject that an expert has, in the first spelling that it was given.
pub fn all(db: State) -> List<Text> {
  var found = distinct(db.experts.all().values().flat_map(expert => expert.subjects))
  text_order.sort_by(edit found, subject => subject)
  found.map(subject => Text(subject))
}

// Returns an expert's subjects as they should be saved.
pub fn checked(db: State, typed: [Text]) -> List<Subject> {
  if typed.is_empty() { fail calls.invalid("Give the expert at least one subject.") }
  distinct(typed.map(text => {
    subject = Subject.of(Text(unicode.trim(text)))
      else fail calls.invalid("A subject needs 1 to 60 characters.")
    names.check_new_subject(db, subject)
    subject
  }))
}

fn distinct(subjects: [Subject]) -> List<Subject> {
  var by_key = Map<Text, Subject>()
  for subject in subjects { _ = by_key.get_or_insert(spelling_key(subject), subject) }

  by_key.values()
}
