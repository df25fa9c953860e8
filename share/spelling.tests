// These go through Unicode's own lists, so they don't depend on which marks anyone has thought of.

pub fn chars_with(property: Str) -> List<Char> {
  ranges = unicode.property_ranges(property) else panic("there's no such property")
  var found = List<Char>()
  for at in 0..ranges.size by 2 {
    for code in ranges[at]..=ranges[at + 1] {
      if Char.of(code) is some(char) { found.push(char) }
    }
  }

  found
}

fn are_same(one: Str, other: Str) -> Bool { spelling_key(one) == spelling_key(other) }

fn only_separates(mark: Char) -> Bool {
  are_same("sleep{mark}debt", "sleep debt")
    and are_same("{mark}sleep {mark}{mark} debt{mark}", "sleep debt")
}

test "every space, punctuation mark, dash and quotation mark only separates words" {
  marks = chars_with(each("White_Space", "P", "Dash", "Quotation_Mark"))
  expect marks.filter(mark => not only_separates(mark)) == []
}

// Unicode files these under letters or symbols.
test "so does whatever else is printed as an apostrophe, a quotation mark or a dash" {
  marks =
    "ʹ\u{02ba}ʻʼʽʾʿˈˊ\u{02cb}\u{02ee}´`\u{ff40}\u{02dd}΄᾽᾿ՙߴߵꞋꞌ❛❜\u{275d}\u{275e}❟❠🙶🙷🙸˗➖─━|｜~～"
  expect marks.chars.list().filter(mark => not only_separates(mark)) == []
}

test "no character that can't be seen counts" {
  unseen =
    chars_with("Default_Ignorable_Code_Point") + chars_with("Cc").filter(it => not it.is_space())
  expect unseen.filter(char => not are_same("{char}sle{char}ep {char} debt", "sleep debt")) == []
}

test "no letter's case counts" {
  expect chars_with("Cased").filter(char => {
    word = "a{char}a {char}"
    not are_same(word, unicode.upper(word)) or not are_same(word, unicode.lower(word))
  }) == []
}

expect are_same(each("I", "İ", "ı"), "i")

// An iota under a letter is a letter too, and in capitals is written beside it.
test "no accent on a Latin or Greek letter counts" {
  accents = chars_with("Mn").filter(it => unicode.script(it) is :inherited and it != '\u{345}')
  expect accents.filter(accent => not are_same("e{accent} α{accent}", "e α")) == []

  letters = chars_with(each("Latin", "Greek")).filter(unicode.is_letter)
  expect letters.filter(letter => {
    bare = unicode.nfd("{letter}").chars.list().filter(it => not accents.has(it))
    not are_same("{letter}", bare.map(it => Text("{it}")).join(""))
  }) == []
}

expect are_same("Łukasz Søren Đặng Ħal Ŧ", "Lukasz Soren Dang Hal T")
expect are_same("Ｓｌｅｅｐ ﬁeld CO₂", "Sleep field CO2")
expect are_same("A+B", "A + B")

test "a name that looks the same is the same, however it was typed or pasted" {
  name = each(
    "CAFÉ STUDY",
    "Cafe Study",
    "Cafe\u{301} Study",
    "Café \u{200b} Study",
    "Café Stu\u{ad}dy",
    "Cafe\u{2060}\u{301} Study",
    "\u{200e}Café Study\u{feff}",
  )
  expect are_same(name, "Café Study")
}

test "other words, other breaks between them and another order make another name" {
  (one, other) = each(
    ("Café Study", "CaféStudy"),
    ("Café Study", "Ca féStudy"),
    ("Café Study", "Study Café"),
    ("Café Study", "Café Study 2"),
    ("Wave 1.2", "Wave 12"),
    ("C", "C++"),
    ("$5 a day", "€5 a day"),
    ("мой", "мои"),
    ("かき", "かぎ"),
    ("कम", "काम"),
    ("कल", "कुल"),
    ("ビル", "ビール"),
  )
  expect not are_same(one, other)
}

// ## Any two ways of writing the same words

pub type Word = Int where 0 <= it < 3

pub table Gap | text: Str {
  space       | " "
  double      | "  "
  tab         | "\t"
  line        | "\n"
  no_break    | "\u{a0}"
  with_zero   | " \u{200b}"
}

// What keyboards, word processors and publishers put for the same marks.
pub table Marks | apostrophe: Str | open: Str | close: Str | dash: Str {
  typewriter    | "'"             | "\""      | "\""       | "-"
  curled        | "’"             | "“"       | "”"        | "–"
  turned        | "‘"             | "„"       | "“"        | "—"
  typeset       | "\u{2bc}"       | "«"       | "»"        | "\u{2011}"
  improvised    | "´"             | "\""      | "\""       | "\u{2212}"
}

pub data Style {
  is_upper: Bool,
  is_decomposed: Bool,
  has_soft_hyphen: Bool,
  gap: Gap,
  marks: Marks,
}

// Each word, with how one person and then another wrote it.
pub type Phrase = List<(Word, Style, Style)> where 1 <= it.size <= 3

fn write(word: Word, style: Style) -> Text {
  marks = style.marks
  words: List<Text> = [
    "l{marks.apostrophe}école",
    "{marks.open}café{marks.close}",
    "2019{marks.dash}20",
  ]
  var text = copy words[word]
  if style.is_upper { text = unicode.upper(text) }
  if style.is_decomposed { text = unicode.nfd(text) }
  if style.has_soft_hyphen { text += "\u{ad}" }
  text + style.gap.text
}

pub fn written_twice(phrase: [(Word, Style, Style)]) -> (Text, Text) {
  one = phrase.map(((word, style, _)) => write(word, style)).join("")
  other = phrase.map(((word, _, style)) => write(word, style)).join("")
  (one, other)
}

test "the same words are one name, however they were written" (phrase: Phrase) {
  (one, other) = written_twice(phrase)
  expect are_same(one, other) and not are_same(one, other + written_twice(phrase[..1]).0)
}

// ## Whatever an earlier build took for one name still is

fn earlier_key(name: Str) -> Text {
  var plain = ""
  for char in name.chars {
    if unicode.is_default_ignorable(char) { continue }
    plain.push_char(match char {
      '‘' | '’' | '‚' | '‛' | '\u{2bc}' | '´' | '`' => '\''
      '“' | '”' | '„' | '\u{201f}' | '«' | '»' => '"'
      '\u{2010}'..='\u{2015}' | '\u{2212}' => '-'
      else => char
    })
  }

  unicode.name_key(unicode.words(plain).join(" "))
}

// Two names with one earlier key are then both the same as that key, and so as each other.
fn matches_earlier_key(name: Str) -> Bool { are_same(name, earlier_key(name)) }

test "every character matches what it matched before" {
  set_time_limit(2m)
  before = each("α", "и", "")
  expect chars_with("Assigned").filter(char => not matches_earlier_key("{before}{char}\u{301}a"))
    == []
}

test "every name matches what it matched before" (name: Text) { expect matches_earlier_key(name) }
