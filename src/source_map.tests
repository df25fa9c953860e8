import test_tabs { css }
import server/scenarios
import ./comparing { open_comparison }
import ./independence
import ./main { play }
import ./records { Expert, Source }
import ./sample { editor_with_sample, expert_id }

test "an expert's map has every source and every link, with the loop" with scenarios, test_tabs {
  play(() => {
    editor = editor_with_sample()
    tab = editor.open_tab("/experts/{expert_id(editor, "Solheim")}")
    (trial, lab) = ("Arctic Wristband Trial", "Polar Chronobiology Lab")
    expect tab.texts(css(".node")) == ["Ingrid Solheim", trial, lab]
    expect tab.count(css(".arrow")) == 3
    expect tab.count(css("[aria-label='Ingrid Solheim relies on {trial}']")) == 1
    expect tab.count(css("[aria-label='{trial} relies on {lab}']")) == 1
    expect tab.count(css("[aria-label='{lab} relies on {trial}'] .back")) == 1
  })
}

test "a comparison marks all that's shared, and nothing else" with scenarios, test_tabs {
  play(() => {
    tab = open_comparison(editor_with_sample(), "Kwame Boateng", "Priya Nair")
    expect tab.texts(css(".node.shared"))
      == ["National Time Diary Survey", "Office of Household Statistics"]
    expect tab.count(css(".node")) == 8
  })
}

type Id = Int where 0 <= it < 8

fn as_ids(numbers: [Id]) -> List<Text> { numbers.map(number => Text("{number}")) }

test "no two boxes overlap, and the map agrees with the verdict" (
  links: List<(Id, Id)>,
  first: List<Id>,
  second: List<Id>,
) {
  var db = State {}
  for id in 0..8 {
    relies_on = as_ids(links.filter(link => link.0 == id).map(link => link.1))
    db.sources.insert("{id}", Source { name: "{id}", kind: :study, note: "", relies_on })
  }

  for (name, relies_on) in [("first", as_ids(first)), ("second", as_ids(second))] {
    db.experts.insert(name, Expert {
      name,
      position: "",
      subjects: [],
      relies_on,
      is_willing: true,
    })
  }

  map = of_experts(db, ["first", "second"])
  expect Set.of(map.nodes.map(node => (node.column, node.row))).size == map.nodes.size
  expect map.links.all(link => map.nodes[link.to].column <= map.nodes[link.from].column + 1)
  verdict = independence.judge(db.sources, as_ids(first), as_ids(second))
  expect map.nodes.any(node => node.is_shared) == (verdict is :connected(..))
}
