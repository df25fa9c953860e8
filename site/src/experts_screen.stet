// The table of every expert.
import fields
import extra/data_table { DataTable, Query }
import ../../src/account
import ../../src/contacts { DirectoryEntry }
import ../../src/expert_cards { ExpertCard }
import ../../src/experts
import ../../src/sample
import ./contact_search
import ./expert_parts { Availability, Byline, SubjectBadges }
import ./layout { Shell }

// The table searches and sorts by these fields.
data Row {
  id: Text,
  name: Text,
  position: Text,
  subjects: Text,
  source_count: Int,
  is_willing: Bool,

  // The table keeps a row that has every word of the search. So one that's found by its address or
  // number has the search itself here, and for any other this is empty.
  found_by: Text,
}

pub Row is fields.Fields

fn Row.new(expert: ExpertCard, found_by: Str) -> Row {
  Row {
    id: expert.id,
    name: expert.name,
    position: expert.position,
    subjects: expert.subjects.join(", "),
    source_count: expert.relies_on.size,
    is_willing: expert.is_willing,
    found_by,
  }
}

view ExpertsScreen() at "/experts" in Shell {
  live me = await Server.account.me()
  live cards = await Server.experts.list()
  live directory = await Server.experts.directory()

  <title>"Experts"</title>
  <header>
    <hgroup>
      <h1>"Experts"</h1><p>"Who the research desk knows, and what they can speak to."</p>
    </hgroup>
    if @me.is_editor {
      <a class="button primary" href="/experts/new">"Add an expert"</a>
    }
  </header>
  if @cards.is_empty() {
    <div class="empty">
      <p>"Nobody is on the list yet."</p>
      if @me.is_editor {
        <button on.click={await Server.sample.load()}>"Load sample data"</button>
      }
    </div>
  } else {
    <ExpertTable cards={@cards} directory={@directory}/>
  }
}

view ExpertTable(cards: List<ExpertCard>, directory: List<DirectoryEntry>) {
  var query = Query {}
  live search = @query.search
  live matches = contact_search.matches(directory, @search)
  live rows = cards.map(card => Row(card, if @matches.has(card.id) { @search } else { "" }))
  live by_id = Map.of(cards, card => (card.id, card))
  live columns = [
    data_table.column("name", "Expert", cell_class: "wrap", also_shows: ["position", "found_by"]),
    data_table.column("subjects", "Subjects", cell_class: "wrap"),
    data_table.column("is_willing", "Availability"),
    data_table.column("source_count", "Direct sources"),
  ]
  live table = data_table.table(
    @rows,
    row => row.id,
    @columns,
    @query,
    default_sort: "name",
    on.query: @query = value,
  )

  <DataTable table={@table} label="Experts">
    view cell(row, field) {
      expert = @by_id.get(row.id) else return
      match field {
        "name" => <Byline expert={expert} matched={@matches.get(row.id)}/>
        "subjects" => <SubjectBadges subjects={expert.subjects}/>
        "is_willing" => <Availability is_willing={row.is_willing}/>
        _ if row.source_count == 0 => <span class="badge warning">"None yet"</span>
        else => "{row.source_count}"
      }
    }
  </DataTable>
}
