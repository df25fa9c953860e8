// The table of every expert.
import fields
import extra/data_table { DataTable }
import ../../src/account
import ../../src/experts { ExpertCard }
import ../../src/sample
import ./expert_parts { Availability, Byline, SubjectBadges }
import ./layout { Shell }

// The table searches and sorts by these fields.
data Row {
  id: Text,
  name: Text,
  position: Text,
  subjects: Text,
  source_count: Int,
  is_willing: Bool,
}

pub Row is fields.Fields

fn Row.new(expert: ExpertCard) -> Row {
  Row {
    id: expert.id,
    name: expert.name,
    position: expert.position,
    subjects: expert.subjects.join(", "),
    source_count: expert.relies_on.size,
    is_willing: expert.is_willing,
  }
}

view ExpertsScreen() at "/experts" in Shell {
  live me = await Server.account.me()
  live cards = await Server.experts.list()

  <title>"Experts"</title>
  <header>
    <hgroup>
      <h1>"Experts"</h1><p>"Who the research desk knows, and what they can speak to."</p>
    </hgroup>
    if @me.is_editor {
      <a class="button primary" href="/experts/new">"Add an expert"</a>
    }
  </header>
  if @cards.is_empty() {
    <div class="empty">
      <p>"Nobody is on the list yet."</p>
      if @me.is_editor {
        <button on.click={await Server.sample.load()}>"Load sample data"</button>
      }
    </div>
  } else {
    <ExpertTable cards={@cards}/>
  }
}

view ExpertTable(cards: List<ExpertCard>) {
  live by_id = Map.of(cards, card => (card.id, card))
  live columns = [
    data_table.column("name", "Expert", cell_class: "wrap", also_shows: ["position"]),
    data_table.column("subjects", "Subjects", cell_class: "wrap"),
    data_table.column("is_willing", "Availability"),
    data_table.column("source_count", "Direct sources"),
  ]
  live table =
    data_table.table(cards.map(card => Row(card)), row => row.id, @columns, default_sort: "name")

  <DataTable table={@table} label="Experts">
    view cell(row, field) {
      expert = @by_id.get(row.id) else return
      match field {
        "name" => <Byline expert={expert}/>
        "subjects" => <SubjectBadges subjects={expert.subjects}/>
        "is_willing" => <Availability is_willing={row.is_willing}/>
        _ if row.source_count == 0 => <span class="badge warning">"None yet"</span>
        else => "{row.source_count}"
      }
    }
  </DataTable>
}
