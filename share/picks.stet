// A list that several people may edit at once, such as what an expert relies on.

// A form leaves `saved` alone, so that it follows other people's saves, and never clashes with one.
// What its author does goes in the other two.
pub data Picks { saved: List<Text> = [], added: List<Text> = [], taken_off: List<Text> = [] }

pub spec fn Picks.shows(self, item: Text) -> Bool {
  @added.has(item) or (@saved.has(item) and not @taken_off.has(item))
}

// Whether `items` has all that the form showed and nothing else, apart from what was there before
// and its author didn't take off.
pub spec fn Picks.makes(self, before: [Text], items: [Text]) -> Bool {
  every item: Text {
    items.has(item) == (@shows(item) or (before.has(item) and not @taken_off.has(item)))
  }
}

pub fn Picks.shown(self) -> List<Text> {
  claim every item: Text { result.has(item) == @shows(item) }

  kept = without(@saved, @taken_off)
  kept + without(@added, kept)
}

// Records that the author has changed what's shown to `chosen`.
pub fn Picks.choose(edit self, chosen: [Text]) {
  claim @saved == old @saved and every item: Text { @shows(item) == chosen.has(item) }
  claim every item in @taken_off { (old self).shows(item) or (old @taken_off).has(item) }

  @added = without(chosen, @saved)
  @taken_off = without(@saved, chosen)
}

// The list to save in place of `stored`, which may have more than the form ever heard of.
pub fn Picks.over(self, stored: [Text]) -> List<Text> {
  claim @makes(stored, result)

  shown = @shown()
  shown + without(stored, shown + @taken_off)
}

fn without(items: [Text], others: [Text]) -> List<Text> {
  claim every item: Text {
    result.has(item) == (items.has(item) and not others.has(item))
  }

  unwanted = Set.of(others)
  items.filter(item => not unwanted.has(item))
}
