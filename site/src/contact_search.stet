// Which experts a search finds by their email address or their phone number.
import unicode
import ../../src/experts { DirectoryEntry }

const min_digits = 4

// Returns the matching address or number, as it was recorded, by its expert's id.
pub fn matches(directory: [DirectoryEntry], search: Str) -> Map<Text, Text> {
  var found = Map<Text, Text>()
  if search.has('@') {
    wanted = unicode.trim(search).lower_ascii()  // A recorded address is all ASCII.
    for entry in directory {
      if entry.email.lower_ascii().contains(wanted) { found[entry.id] = entry.email }
    }
  } else if is_number(search) {
    wanted = digits_of(search)
    for entry in directory {
      if digits_of(entry.phone).contains(wanted) { found[entry.id] = entry.phone }
    }
  }

  found
}

fn is_number(search: Str) -> Bool {
  digits_of(search).size >= min_digits and search.chars.all(char => {
    char.is_digit() or char.is_space() or char is '+' | '-' | '.' | '(' | ')'
  })
}

fn digits_of(text: Str) -> List<u8> { text.bytes.filter(byte => byte.is_digit()) }
