// Which names, positions and subjects count as the same.
import unicode

// Two texts have the same key if they differ only in case, in spacing or in the
// style of their marks. Text that's pasted may also bring characters that can't be seen, such as
// soft hyphens, so those don't count either.
pub fn spelling_key(name: Str) -> Text {
  var plain = ""
  for char in name.chars {
    if not unicode.is_default_ignorable(char) { plain.push_char(as_typed(char)) }
  }

  unicode.name_key(unicode.words(plain).join(" "))
}

// Phones and word processors swap these marks unasked.
fn as_typed(char: Char) -> Char {
  match char {
    '‘' | '’' | '‚' | '‛' | '\u{2bc}' | '´' | '`' => '\''
    '“' | '”' | '„' | '\u{201f}' | '«' | '»' => '"'
    '\u{2010}'..='\u{2015}' | '\u{2212}' => '-'  // the hyphens, the dashes and the minus sign
    else => char
  }
}
