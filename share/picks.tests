const picks = Picks { saved: ["a", "b", "c"], added: ["d", "c"], taken_off: ["b"] }

expect picks.shown() == ["a", "c", "d"]
expect picks.over(["e", "b", "a"]) == ["a", "c", "d", "e"]

test "taking something off and picking it again is no change" {
  var edited = Picks { saved: ["a", "b"] }
  edited.choose(["b"])
  edited.choose(["b", "a"])
  expect edited == Picks { saved: ["a", "b"] }
}
