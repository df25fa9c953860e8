// The table of every study and organization.
import extra/data_table { DataTable }
import ../../src/sources
import ./layout { Shell }

view SourcesScreen() at "/sources" in Shell {
  live rows = await Server.sources.list()
  live columns = [
    data_table.column("name", "Source", cell_class: "wrap"),
    data_table.column("kind", "Kind", filter: true),
  ]
  live table = data_table.table(@rows, row => row.id, @columns, default_sort: "name")

  <title>"Sources"</title>
  <header>
    <hgroup>
      <h1>"Sources"</h1>
      <p>"The studies and organizations that experts rely on, and what those rely on in turn."</p>
    </hgroup>
  </header>
  <DataTable table={@table} label="Sources" empty="No sources have been recorded yet."/>
}
