// How sources are shown and picked, on any screen.
import editing { Draft }
import icons { Icon }
import widgets/combobox { MultiSelect, Option }
import ../../share/picks { Picks }
import ../../src/records { SourceKind }
import ../../src/sources { SourceLabel }
import ./picking { best_matches, choose, searchable, shown_in }

pub table kind_name(kind: SourceKind) -> Str {
  :study        => "Study"
  :organization => "Organization"
}

pub view KindIcon(kind: SourceKind) {
  match kind {
    :study => <Icon name={icons.file_text}/>
    :organization => <Icon name={icons.landmark}/>
  }
}

pub view SourceItem(source: SourceLabel) {
  <li><KindIcon kind={source.kind}/><a href="/sources/{source.id}">{source.name}</a></li>
}

// A field for the sources that something relies on. Its `pattern` stops the form while
// words are left in it, since a link that's dropped would make two experts seem independent.
pub view SourcePicker(edit picks: Draft<Picks>, own_id: Str = "") {
  live all = Server.sources.list()
  live options = (@all else []).map(row => Option { value: row.id, label: row.name })
  var search = ""
  live others = searchable(@options.filter(it => it.value != own_id))
  live matches = best_matches(@others, @search)
  live chosen = shown_in(@picks).map(id => Option {
    value: id,
    label: @options.first_where(it => it.value == id)?.label
      else if @all is none { "…" } else { "(deleted)" },
  })

  <div class="picker">
    <span aria-hidden="true">"Relies on"</span>
    <MultiSelect
      aria-label="Relies on"
      placeholder="Search the sources"
      chosen={@chosen}
      options={@matches}
      pattern=" *"
      on.search={@search = value}
      on.change={choose(edit @picks, value.map(option => option.value))}
    />
    if not @search.is_blank() {
      <small class="muted">"Pick a source from the list, or clear what you typed."</small>
    }
  </div>
}
