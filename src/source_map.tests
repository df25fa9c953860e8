import random
import test_tabs { BrowserTab, css }
import server/scenarios
import ./account { signed_in }
import ./comparing { open_comparison }
import ./experts { add_expert, set_sources }
import ./independence
import ./main { play }
import ./records { Expert, Source, Unlisted }
import ./sample { editor_with_sample, expert_id, source_id }
import ./sources { add_study, set_links }

test "an expert's map has every source and every link, with the loop" with scenarios, test_tabs {
  play(() => {
    editor = editor_with_sample()
    tab = editor.open_tab("/experts/{expert_id(editor, "Solheim")}")
    (trial, lab) = ("Arctic Wristband Trial", "Polar Chronobiology Lab")
    expect tab.texts(css(".node")) == ["Ingrid Solheim", trial, lab]
    expect tab.count(css(".arrow")) == 3
    expect tab.count(css("[aria-label='Ingrid Solheim relies on {trial}']")) == 1
    expect tab.count(css("[aria-label='{trial} relies on {lab}']")) == 1
    expect tab.count(css("[aria-label='{lab} relies on {trial}'] .back")) == 1
  })
}

test "a comparison marks all that's shared, and nothing else" with scenarios, test_tabs {
  play(() => {
    tab = open_comparison(editor_with_sample(), "Kwame Boateng", "Priya Nair")
    expect tab.texts(css(".node.shared"))
      == ["National Time Diary Survey", "Office of Household Statistics"]
    expect tab.count(css(".node")) == 8
  })
}

type Id = Int where 0 <= it < 8

fn as_ids(numbers: [Id]) -> List<Text> { numbers.map(number => Text("{number}")) }

test "no two boxes overlap, and the map agrees with the verdict" (
  links: List<(Id, Id)>,
  first: List<Id>,
  second: List<Id>,
) {
  var db = State {}
  for id in 0..8 {
    relies_on = as_ids(links.filter(link => link.0 == id).map(link => link.1))
    db.sources.insert("{id}", Source { name: "{id}", kind: :study, note: "", relies_on })
  }

  for (name, relies_on) in [("first", as_ids(first)), ("second", as_ids(second))] {
    db.experts.insert(name, Expert {
      name,
      position: "",
      subjects: [],
      relies_on,
      is_willing: true,
    })
  }

  map = of_people(db, [:listed("first"), :listed("second")])
  expect Set.of(map.nodes.map(node => (node.column, node.row))).size == map.nodes.size
  expect map.links.all(link => map.nodes[link.to].column <= map.nodes[link.from].column + 1)
  verdict = independence.judge(db.sources, as_ids(first), as_ids(second))
  expect map.nodes.any(node => node.is_shared) == (verdict is :connected(..))

  // An unlisted person is drawn as an expert with the same sources would be.
  unlisted = Unlisted {
    name: "first",
    position: "",
    relies_on: as_ids(first),
    note: "",
    revision: "1",
    waiting_since: Moment.epoch(),
  }

  var expected = copy map
  expected.nodes[0].id = ""
  expect of_people(db, [:unlisted(unlisted), :listed("second")]) == expected
}

// ## Reading a drawn map

data Area { left: Int, right: Int, top: Int, bottom: Int }

// This is 0 if they touch, and less if one goes inside the other.
fn Area.distance_to(self, other: Area) -> Int {
  max(max(@left - other.right, other.left - @right), max(@top - other.bottom, other.top - @bottom))
}

// One straight stretch of an arrow. A round corner counts as the two that it cuts short.
data Stretch { area: Area, is_level: Bool }

// Lines that run the same way read as one if they're within a few pixels. Others only cross.
fn Stretch.runs_into(self, other: Stretch) -> Bool {
  @is_level == other.is_level and @area.distance_to(other.area) < 8
}

// Lines join unless they keep apart, or cross and both go straight on.
fn Stretch.joins(self, other: Stretch) -> Bool {
  @runs_into(other) or -4 < @area.distance_to(other.area) < 4
}

data Arrow { from: Text, to: Text, line: List<Stretch>, is_dashed: Bool }

fn arrows_on(tab: BrowserTab) -> List<Arrow> {
  List.filled_by(tab.count(css(".arrow")), i => {
    arrow = ".arrow:nth-of-type({i + 1})"
    label = tab.attribute(css(arrow), "aria-label") else panic("no label")
    (from, some(to)) = label.cut_text(" relies on ") else panic("that's no link")
    path = tab.attribute(css("{arrow} path:first-child"), "d") else panic("no line")
    is_dashed = tab.count(css("{arrow} path:first-child.back")) == 1
    Arrow { from, to, line: stretches_of(path), is_dashed }
  })
}

fn stretches_of(path: Str) -> List<Stretch> {
  numbers = path.split(' ')
    .list()
    .filter(it => it is not "M" | "L" | "Q")
    .map(word => word.to_int() else panic("an unknown command"))
  List.filled_by(numbers.size / 2 - 1, i => {
    [x, y, next_x, next_y, ..] = numbers[2 * i..] else panic("a point has two numbers")
    expect x == next_x or y == next_y
    (left, right, top, bottom) = (min(x, next_x), max(x, next_x), min(y, next_y), max(y, next_y))
    Stretch { area: Area { left, right, top, bottom }, is_level: y == next_y }
  })
}

fn line_between(arrows: [Arrow], from: Str, to: Str) -> List<Stretch> {
  arrows.first_where(it => it.from == from and it.to == to)?.line else panic("no such arrow")
}

// These are by name.
fn boxes_on(tab: BrowserTab) -> Map<Text, Area> {
  var boxes = Map<Text, Area>()
  for i, name in tab.texts(css(".node")) {
    box = css(".sheet > :not(g, circle):nth-of-type({i + 1})")
    [left, top, width, height] = ["x", "y", "width", "height"].map(it => {
      tab.attribute(box, it)?.to_int() else panic("not a number")
    }) else panic("there are four")

    boxes[name] = Area { left, right: left + width, top, bottom: top + height }
  }

  boxes
}

// ## Dashed and solid arrows

fn expect_dashed_apart_from_solid(arrows: [Arrow]) {
  dashed = arrows.filter(it => it.is_dashed).flat_map(it => it.line)
  solid = arrows.filter(it => not it.is_dashed).flat_map(it => it.line)
  expect not dashed.is_empty() and not solid.is_empty()
  for one in dashed { expect solid.filter(other => one.runs_into(other)) == [] }
}

test "the dashed arrow on the map of Reyes and Nair runs into no solid one"
    with scenarios, test_tabs {
  play(() => {
    tab = open_comparison(editor_with_sample(), "Reyes", "Nair")
    expect_dashed_apart_from_solid(arrows_on(tab))
  })
}

test "no dashed arrow shares a line with a solid one, wherever their boxes are"
    with scenarios, test_tabs {
  play(() => {
    // Three columns of three, with every link that leaves each source in its column.
    editor = signed_in("admin")
    ids = List.filled_by(9, i => add_study(editor, "{i}"))
    for i, id in ids {
      set_links(editor, id, ids[..min(9, i / 3 * 3 + 6)].filter(other => other != id))
    }

    tab = editor.open_tab("/experts/{add_expert(editor, "Ada", ids[..3])}")
    arrows = arrows_on(tab)
    expect arrows.size == 66 and arrows.count(it => it.is_dashed) == 27
    expect_dashed_apart_from_solid(arrows)
  })
}

// ## Where a line leads

test "two arrows between sources that an expert relies on directly share no stretch"
    with scenarios, test_tabs {
  play(() => {
    editor = editor_with_sample()
    lowe = expert_id(editor, "Lowe")
    set_sources(
      editor,
      lowe,
      ["Bells", "Diary", "Office", "Cohort"].map(it => source_id(editor, it)),
    )
    for tab in [editor.open_tab("/experts/{lowe}"), open_comparison(editor, "Lowe", "Boateng")] {
      arrows = arrows_on(tab)
      survey = line_between(arrows, "National Time Diary Survey", "Office of Household Statistics")
      for one in line_between(arrows, "Later Bells study (2019)", "Northfield Teen Sleep Cohort") {
        expect survey.filter(other => one.runs_into(other)) == []
      }
    }
  })
}

test "a dot marks where one box's lines part up and down, and not where two boxes' lines cross"
    with scenarios, test_tabs {
  play(() => {
    tab = compare_on(4, [(1, 0), (1, 2), (1, 3), (0, 2)], [0, 1, 2], [])
    turn = line_between(arrows_on(tab), "1", "0")[1].area
    expect tab.count(css(".fork")) == 1
    expect tab.attribute(css(".fork"), "cx") == "{turn.right}"
      and tab.attribute(css(".fork"), "cy") == "{turn.top}"
  })
}

// The claims say that the map's links are those on record. This says that no others can be read
// from it, by following lines in either direction.
fn expect_only_its_links(tab: BrowserTab) {
  (boxes, arrows) = (boxes_on(tab), arrows_on(tab))
  var network = List.filled_by(arrows.size, i => i)
  for i, Arrow { from, to, line, .. } in arrows {
    expect line[0].area.distance_to(boxes[from]) == 0
    expect line[line.size - 1].area.distance_to(boxes[to]) == 8  // which leaves room for its head
    for name, box in boxes {
      expect line.all(it => it.area.distance_to(box) >= if name == from { 0 } else { 8 })
    }

    for j, earlier in arrows[..i] {
      if network[i] != network[j] and line.any(one => earlier.line.any(other => one.joins(other))) {
        (mine, theirs) = (network[i], network[j])
        network = network.map(it => if it == theirs { mine } else { it })
      }
    }
  }

  links = Set.of(arrows.map(it => (it.from, it.to)))
  for i, one in arrows {
    for j, other in arrows {
      if network[i] == network[j] { expect links.has((one.from, other.to)) }
    }
  }
}

fn compare_on(count: Int, links: [(Int, Int)], first: [Int], second: [Int]) -> BrowserTab {
  editor = signed_in("admin")
  ids = List.filled_by(count, i => add_study(editor, "{i}"))
  for from, id in ids {
    set_links(editor, id, links.filter(it => it.0 == from and it.1 != from).map(it => ids[it.1]))
  }

  for (name, own) in [("Ada", first), ("Ben", second)] {
    _ = add_expert(editor, name, own.map(number => ids[number]))
  }

  open_comparison(editor, "Ada", "Ben")
}

test "a line leads only to boxes that its own relies on, whatever the links" (
  links: List<(Id, Id)>,
  first: List<Id>,
  second: List<Id>,
) with scenarios, test_tabs {
  set_time_limit(5m)
  play(() => {
    pairs = links.map(link => (Int(link.0), Int(link.1)))
    (ada, ben) = ([0] + first.map(id => Int(id)), [1] + second.map(id => Int(id)))
    expect_only_its_links(compare_on(8, pairs, ada, ben))
  })
}

test "a line leads only to boxes that its own relies on, however crowded the map"
    with scenarios, test_tabs {
  set_time_limit(5m)
  var rng = random.new(each(0..3))
  (link_count, own_count) = each((30, 2), (40, 8), (90, 3))
  links = List.filled_by(link_count, _ => (rng.below(16), rng.below(16)))
  (first, second) =
    (List.filled_by(own_count, _ => rng.below(16)), List.filled_by(own_count, _ => rng.below(16)))
  play(() => expect_only_its_links(compare_on(16, links, first, second)))
}
