// Which names, positions and subjects count as the same.
import unicode

// Two texts have the same key if they have the same words in the same order. The key is those
// words, in lower case and with a space between them. A symbol, such as + or €, is a word by
// itself.
pub fn spelling_key(name: Str) -> Text {
  var key = "", starts_word = false, keeps_accents = false
  for char in folded(name).chars {
    if unicode.mark_category(char) is not none {
      if keeps_accents { key.push_char(char) }
    } else if separates_words(char) {
      (starts_word, keeps_accents) = (true, false)
    } else {
      is_symbol = unicode.is_punctuation_or_symbol(char)
      if (starts_word or is_symbol) and not key.is_empty() { key.push(' ') }
      key.push_char(base_letter(char))
      (starts_word, keeps_accents) = (is_symbol, unicode.script(char) is not :latin | :greek)
    }
  }

  key
}

// This goes by the key, since Unicode counts some apostrophes and some blanks as letters.
pub fn has_letter_or_digit(name: Str) -> Bool { spelling_key(name).chars.any(unicode.is_word_char) }

// Pasted text may bring these, such as soft hyphens and direction marks.
pub fn is_unseen(char: Char) -> Bool {
  unicode.is_default_ignorable(char) or (unicode.category(char) is :control and not char.is_space())
}

// What can be seen, in lower case and plain forms, with each accent after its letter. The case is
// folded while the accents are still on, since the one under ᾳ is a letter in ΑΙ.
fn folded(name: Str) -> Text {
  var seen = ""
  for char in name.chars {
    if not is_unseen(char) { seen.push_char(char) }
  }

  unicode.nfd(unicode.name_key(unicode.nfkd(seen)))
}

fn separates_words(char: Char) -> Bool {
  char.is_space()
    or unicode.category(char).label.starts_with("P")
    or is_dash(char)
    or is_quotation_mark(char)
    or char is '|' | '~'  // as between the parts of a title
}

// This has the minus signs and the rules that are printed for a dash too.
pub fn is_dash(char: Char) -> Bool {
  unicode.category(char) is :dash_punctuation
    or char is '\u{2d7}' | '\u{2043}' | '\u{2053}' | '\u{207b}' | '\u{208b}' | '\u{2212}'
    or char is '\u{2500}' | '\u{2501}' | '\u{2796}'
}

// The apostrophes and quotation marks that Unicode doesn't file under punctuation.
fn is_quotation_mark(char: Char) -> Bool {
  match char {
    '\u{2b9}'..='\u{2bf}' | '\u{2c8}' | '\u{2ca}' | '\u{2cb}' | '\u{2ee}' => true  // as in Kaʻai
    '\u{559}' | '\u{7f4}' | '\u{7f5}' | '\u{a78c}' => true  // Armenian's, N'Ko's and the saltillo
    '\u{275b}'..='\u{2760}' | '\u{1f676}'..='\u{1f678}' => true  // ornaments
    else => unicode.category(char) is :modifier_symbol  // an accent by itself, such as `
  }
}

// Unicode doesn't take these letters apart.
table base_letter(char: Char) -> Char {
  'ı'  => 'i'
  'đ'  => 'd'
  'ħ'  => 'h'
  'ł'  => 'l'
  'ø'  => 'o'
  'ŧ'  => 't'
  else => char
}
