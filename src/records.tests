import ../share/spelling { Phrase, written_twice }

// The claims on the suggestions call `covers` too, so they wouldn't notice a mistake in it.
test "an expert covers each of their subjects, in any case, and no other" {
  subjects: List<Subject> = ["Sleep", "École reform"]
  expert = Expert { name: "Ada", position: "", subjects, relies_on: [], is_willing: true }
  for subject in ["Sleep", " SLEEP\u{a0}", "école reform"] { expect expert.covers(subject) }
  for subject in ["", "Slee", "Sleep apnea", "reform"] { expect not expert.covers(subject) }
}

fn expert_on(subject: Str) -> Expert {
  subjects: List<Subject> = [Subject.of(Text(subject)) else panic("a phrase is short")]
  Expert { name: "Ada", position: "", subjects, relies_on: [], is_willing: true }
}

test "the same words are one subject, however they were written" (phrase: Phrase) {
  (one, other) = written_twice(phrase)
  expect expert_on(one).covers(other)
  expect not expert_on(one).covers(other + written_twice(phrase[..1]).0)
}

// The rule and the claims about namesakes call these methods too.
test "the same words are one name and one position, however they were written" (phrase: Phrase) {
  (one, other) = written_twice(phrase)
  expert = Expert { ..expert_on("Bees"), name: "Ada {one}", position: "Vet {one}" }
  expect expert.is_named("Ada {other}") and not expert.is_named("Adam {other}")
  expect expert.is_listed_as("Ada {other}", "Vet {other}")
  expect not expert.is_listed_as("Ada {other}", other)
    and not expert.is_listed_as(other, "Vet {other}")
}

test "a claim that an earlier build saved is read as it was, with a listed first source" {
  (due, finding) = (time.Date.parse("2027-05-01"), Finding { outcome: :corrected, note: "Half." })
  (statement, subject, story) = ("Bees dance.", "Bees", "May issue")
  saved = ClaimV1 { statement, consulted_id: "ada", subject, story, due, finding }
  expect Claim.upgrade(saved)
    == Claim { statement, consulted: :listed("ada"), subject, story, due, finding }
}
