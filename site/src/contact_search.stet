// Which experts a search finds by their email address or their phone number.
import unicode
import ../../share/spelling { is_dash, is_unseen }
import ../../src/contacts { DirectoryEntry }

const min_digits = 4

spec fn digits_in(text: Str) -> [u8] { text.bytes.filter(byte => '0' <= byte <= '9') }

spec fn finds_address(search: Str, email: Str) -> Bool {
  search.has('@') and email.lower_ascii().contains(unicode.trim(search).lower_ascii())
}

spec fn finds_number(search: Str, phone: Str) -> Bool {
  digits_in(search).size >= 4
    and search.chars.all(char => {
      is_unseen(char)
        or is_dash(char)
        or char.is_space()
        or char is '0'..='9' | '+' | '.' | '(' | ')'
    })
    and digits_in(phone).contains(digits_in(search))
}

// Returns the matching address or number, as it was recorded, by its expert's id.
pub fn matches(directory: [DirectoryEntry], search: Str) -> Map<Text, Text> {
  claim every entry in directory {
    if finds_address(search, entry.email) or finds_number(search, entry.phone) {
      result.has(entry.id)
    }
  }

  // Nobody is shown with another's details, or with ones that the search doesn't match.
  claim every id, shown in result {
    any entry in directory {
      entry.id == id
        and ((shown == entry.email and finds_address(search, shown))
          or (shown == entry.phone and finds_number(search, shown)))
    }
  }

  var found = Map<Text, Text>()
  if search.has('@') {
    wanted = unicode.trim(search).lower_ascii()  // A recorded address is all ASCII.
    for done, entry in directory {
      invariant every it in directory[..done] {
        if finds_address(search, it.email) { found.has(it.id) }
      }

      if entry.email.lower_ascii().contains(wanted) { found[entry.id] = entry.email }
    }
  }

  if is_number(search) {
    wanted = digits_of(search)
    for done, entry in directory {
      invariant every it in directory {
        if finds_address(search, it.email) { found.has(it.id) }
      }

      invariant every it in directory[..done] {
        if finds_number(search, it.phone) { found.has(it.id) }
      }

      if digits_of(entry.phone).contains(wanted) { found[entry.id] = entry.phone }
    }
  }

  found
}

fn is_number(search: Str) -> Bool {
  digits_of(search).size >= min_digits and search.chars.all(char => {
    char.is_digit()
      or char.is_space()
      or char is '+' | '.' | '(' | ')'
      or is_dash(char)
      or is_unseen(char)
  })
}

fn digits_of(text: Str) -> List<u8> { text.bytes.filter(byte => byte.is_digit()) }
