// The table of every study and organization.
import router
import extra/data_table { DataTable }
import ../../src/account
import ../../src/sources
import ./layout { Shell }
import ./source_dialog { SourceDialog }

view SourcesScreen() at "/sources" in Shell {
  live me = await Server.account.me()
  live rows = await Server.sources.list()
  live columns = [
    data_table.column("name", "Source", cell_class: "wrap"),
    data_table.column("kind", "Kind", filter: true),
    data_table.column("relies_on", "Relies on"),
    data_table.column("relied_on_by", "Relied on by"),
  ]
  live table = data_table.table(@rows, row => row.id, @columns, default_sort: "name")
  var is_adding = false

  <title>"Sources"</title>
  <header>
    <hgroup>
      <h1>"Sources"</h1>
      <p>"The studies and organizations that experts rely on, and what those rely on in turn."</p>
    </hgroup>
    if @me.is_editor {
      <button class="primary" on.click={@is_adding = true}>"Add a source"</button>
    }
  </header>
  <DataTable table={@table} label="Sources" empty="No sources have been recorded yet.">
    view cell(row, field) {
      match field {
        "name" => <a class="row-link" href="/sources/{row.id}">{row.name}</a>
        else => "{@table.cell_text(row, field)}"
      }
    }
  </DataTable>
  if @is_adding {
    <SourceDialog on.save={router.push("/sources/{value}")} on.cancel={@is_adding = false}/>
  }
}
