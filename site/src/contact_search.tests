import ../../share/spelling { chars_with }

const directory: List<DirectoryEntry> = [
  DirectoryEntry { id: "ada", email: "Ada.2024@Bees.example", phone: "+44 (20) 7946-0958" },
  DirectoryEntry { id: "ben", email: "ben@bees.example", phone: "" },
  DirectoryEntry { id: "cy", email: "", phone: "020 7946 0958, ext. 12" },
]

fn ids_for(search: Str) -> List<Text> { matches(directory, search).keys() }

test "an address is found by any part that has its @, and is shown as it was recorded" {
  search = each("ada.2024@bees.example", " 2024@BEES ", "\u{a0}4@\t", "2024@")
  expect matches(directory, search).values() == ["Ada.2024@Bees.example"]
}

expect ids_for("@") == ["ada", "ben"]
expect ids_for(each("", " ", "bees.example", "2024", "ben @bees", "bén@", "@@")).is_empty()

test "a number is found by its digits in a row, and is shown as it was recorded" {
  search = each("7946", " (79) 46 ", "+7.9-4 6", "7946\u{a0}0958")
  expect matches(directory, search).values() == ["+44 (20) 7946-0958", "020 7946 0958, ext. 12"]
}

expect ids_for(each("+44 20 7946 0958", "4420")) == ["ada"]
expect ids_for(each("020 7946 0958", "5812")) == ["cy"]
expect ids_for(each("958", "(9.5-8)", "+-.()", "0958x", "7946/0958", "0958@", "7958")).is_empty()
expect ids_for(each("0044 20 7946", "+44 020 7946")).is_empty()

// The claim calls `is_dash` and `is_unseen` too, so it wouldn't notice a mistake in them.
test "any dash, and any character that can't be seen, may be anywhere in a number" {
  marks = chars_with(each("Dash", "Default_Ignorable_Code_Point"))
  expect marks.filter(mark => ids_for("{mark}44{mark}20{mark}") != ["ada"]) == []
}
