import unicode

test "any kind or amount of space between two words counts as one space" {
  gap = each("  ", "\t", "\n", "\r\n", "\u{85}", "\u{a0}", "\u{2009}", "\u{2028}", "\u{3000}")
  expect spelling_key("{gap}Café{gap}Study{gap}") == spelling_key("Café Study")
}

test "a name that looks the same is the same, however it was typed or pasted" {
  name = each(
    "CAFÉ STUDY",
    "Cafe Study",
    "Cafe\u{301} Study",
    "Café \u{200b} Study",
    "Café Stu\u{ad}dy",
    "Cafe\u{2060}\u{301} Study",
    "\u{200e}Café Study\u{feff}",
  )
  expect spelling_key(name) == spelling_key("Café Study")
}

test "names with different words stay different" {
  name = each("CaféStudy", "Ca féStudy", "Study Café", "Café Study 2")
  expect spelling_key(name) != spelling_key("Café Study")
}

// The claims on the suggestions call `covers` too, so they wouldn't notice a mistake in it.
test "an expert covers each of their subjects, in any case, and no other" {
  subjects: List<Subject> = ["Sleep", "École reform"]
  expert = Expert { name: "Ada", position: "", subjects, relies_on: [], is_willing: true }
  for subject in ["Sleep", " SLEEP\u{a0}", "école reform"] { expect expert.covers(subject) }
  for subject in ["", "Slee", "Sleep apnea", "reform"] { expect not expert.covers(subject) }
}

// ## Any two ways of writing the same words

type Word = Int where 0 <= it < 3

table Gap   | text: Str {
  space     | " "
  double    | "  "
  tab       | "\t"
  line      | "\n"
  no_break  | "\u{a0}"
  with_zero | " \u{200b}"
}

// What keyboards, word processors and publishers put for the same marks.
table Marks  | apostrophe: Str | open: Str | close: Str | dash: Str {
  typewriter | "'"             | "\""      | "\""       | "-"
  curled     | "’"             | "“"       | "”"        | "–"
  turned     | "‘"             | "„"       | "“"        | "—"
  typeset    | "\u{2bc}"       | "«"       | "»"        | "\u{2011}"
  improvised | "´"             | "\""      | "\""       | "\u{2212}"
}

data Style { is_upper: Bool, is_decomposed: Bool, has_soft_hyphen: Bool, gap: Gap, marks: Marks }

// Each word, with how one person and then another wrote it.
type Phrase = List<(Word, Style, Style)> where 1 <= it.size <= 3

fn write(word: Word, style: Style) -> Text {
  marks = style.marks
  words: List<Text> = [
    "l{marks.apostrophe}école",
    "{marks.open}café{marks.close}",
    "2019{marks.dash}20",
  ]
  var text = copy words[word]
  if style.is_upper { text = unicode.upper(text) }
  if style.is_decomposed { text = unicode.nfd(text) }
  if style.has_soft_hyphen { text += "\u{ad}" }
  text + style.gap.text
}

fn expert_on(subject: Str) -> Expert {
  subjects: List<Subject> = [Subject.of(Text(subject)) else panic("a phrase is short")]
  Expert { name: "Ada", position: "", subjects, relies_on: [], is_willing: true }
}

test "the same words are one subject and one source, however they were written" (phrase: Phrase) {
  one = phrase.map(((word, style, _)) => write(word, style)).join("")
  other = phrase.map(((word, _, style)) => write(word, style)).join("")
  expect expert_on(one).covers(other) and spelling_key(one) == spelling_key(other)

  longer = other + write(phrase[0].0, phrase[0].1)
  expect not expert_on(one).covers(longer) and spelling_key(one) != spelling_key(longer)
}

// The rule and the claims about namesakes call these methods too.
test "the same words are one name and one position, however they were written" (phrase: Phrase) {
  one = phrase.map(((word, style, _)) => write(word, style)).join("")
  other = phrase.map(((word, _, style)) => write(word, style)).join("")
  expert = Expert { ..expert_on("Bees"), name: "Ada {one}", position: "Vet {one}" }
  expect expert.is_named("Ada {other}") and not expert.is_named("Adam {other}")
  expect expert.is_listed_as("Ada {other}", "Vet {other}")
  expect not expert.is_listed_as("Ada {other}", other)
    and not expert.is_listed_as(other, "Vet {other}")
}

test "a claim that an earlier build saved is read as it was, with a listed first source" {
  (due, finding) = (time.Date.parse("2027-05-01"), Finding { outcome: :corrected, note: "Half." })
  (statement, subject, story) = ("Bees dance.", "Bees", "May issue")
  saved = ClaimV1 { statement, consulted_id: "ada", subject, story, due, finding }
  expect Claim.upgrade(saved)
    == Claim { statement, consulted: :listed("ada"), subject, story, due, finding }
}
