test "any kind or amount of space between two words counts as one space" {
  gap = each("  ", "\t", "\n", "\r\n", "\u{85}", "\u{a0}", "\u{2009}", "\u{2028}", "\u{3000}")
  expect source_key("{gap}Café{gap}Study{gap}") == source_key("Café Study")
}

test "a name that looks the same is the same, however it was typed or pasted" {
  name = each(
    "CAFÉ STUDY",
    "Cafe\u{301} Study",
    "Café \u{200b} Study",
    "Café Stu\u{ad}dy",
    "Cafe\u{2060}\u{301} Study",
    "\u{200e}Café Study\u{feff}",
  )
  expect source_key(name) == source_key("Café Study")
}

test "names with different words stay different" {
  name = each("Cafe Study", "CaféStudy", "Ca féStudy", "Study Café", "Café Study 2")
  expect source_key(name) != source_key("Café Study")
}

// The claims on the suggestions call `covers` too, so they wouldn't notice a mistake in it.
test "an expert covers each of their subjects, in any case, and no other" {
  subjects: List<Subject> = ["Sleep", "École reform"]
  expert = Expert { name: "Ada", position: "", subjects, relies_on: [], is_willing: true }
  for subject in ["Sleep", " SLEEP\u{a0}", "école reform"] { expect expert.covers(subject) }
  for subject in ["", "Slee", "Sleep apnea", "reform"] { expect not expert.covers(subject) }
}
