// What the fields for picking a source, a subject or an expert offer.
import editing { Draft }
import text_search
import widgets/combobox { Option }
import ../../share/picks { Picks }
import ../../share/spelling { spelling_key }
import ../../src/expert_cards { ExpertCard }
import ../../src/experts

const max_options = 50

// An option with its label's spelling key, which is too slow to work out again at each keystroke.
pub data Searchable { option: Option, spelling: Text }

pub fn searchable(options: [Option]) -> List<Searchable> {
  options.map(option => Searchable { option, spelling: spelling_key(option.label) })
}

// A whole name comes first, so that Enter picks it and no number of others can crowd it out.
pub fn best_matches(all: [Searchable], search: Str) -> List<Option> {
  typed = search.trim()
  typed_key = spelling_key(typed)
  var matches = all.filter(it => {
    text_search.contains(it.option.label, typed)
      or (not typed_key.is_empty() and it.spelling.contains(typed_key))
  })

  matches.sort_by(
    it => (
      not text_search.equals_no_case(it.option.label.trim(), typed),
      it.spelling != typed_key,
      not text_search.fold(it.option.label).starts_with(text_search.fold(typed)),
    )
  )
  matches.truncate(max_options)
  matches.map(it => it.option)
}

pub fn shown_in(draft: Draft<Picks>) -> List<Text> { picks_in(draft).shown() }

pub fn choose(edit draft: Draft<Picks>, chosen: [Text]) {
  var picks = picks_in(draft)
  picks.choose(chosen)
  draft.set(picks)
}

fn picks_in(draft: Draft<Picks>) -> Picks { draft.value() else panic("any list of texts fits") }

// The position tells namesakes apart.
pub fn expert_option(expert: ExpertCard) -> Option {
  if expert.position.is_blank() { return Option { value: expert.id, label: expert.name } }
  Option { value: expert.id, label: "{expert.name} ({expert.position})" }
}

pub fn named(experts: [ExpertCard], name: Str) -> List<ExpertCard> {
  wanted = spelling_key(name)
  experts.filter(expert => spelling_key(expert.name) == wanted)
}
