// Compares any two experts, with no claim needed.
import ../../src/comparing { Comparison }
import ../../src/experts { ExpertCard }
import ./connection { ConnectionDrawing }
import ./layout { Shell }
import ./map_drawing { MapDrawing }
import ./picking { expert_option }

view CompareScreen(edit first: Text = "", edit second: Text = "") at "/compare" in Shell {
  live everyone = await Server.experts.list()
  live has_pair = @everyone.count(expert => expert.id == @first or expert.id == @second) == 2

  <title>"Compare"</title>
  <header>
    <hgroup><h1>"Compare two experts"</h1><p>"See whether their sources ever meet."</p></hgroup>
  </header>
  <div class="columns short-form">
    <ExpertSelect label="First expert" choices={@everyone} id={edit @first}/>
    <ExpertSelect label="Second expert" choices={@everyone} id={edit @second}/>
  </div>
  if @has_pair {
    <Findings first_id={@first} second_id={@second}/>
  } else {
    <p class="empty">"Choose two different experts."</p>
  }
}

view ExpertSelect(label: Str, choices: [ExpertCard], edit id: Text) {
  <label>
    {label}
    <select value={edit @id}>
      <option value="">"Choose…"</option>
      for expert in choices {
        <option value={expert.id}>{expert_option(expert).label}</option>
      }
    </select>
  </label>
}

view Findings(first_id: Text, second_id: Text) {
  live loaded = Server.comparing.compare(first_id, second_id)

  comparison = @loaded else return

  <Verdict comparison={comparison}/>
  <section><h2>"Everything they rely on"</h2><MapDrawing map={comparison.map}/></section>
}

view Verdict(comparison: Comparison) {
  Comparison { first, second, .. } = comparison

  match comparison.standing {
    :independent => <p class="alert success">"Independent. Their recorded sources never meet."</p>
    :untraced => {
      name = if first.relies_on.is_empty() { first.name } else { second.name }
      <p class="alert warning">"There's no telling. {name} has no recorded sources."</p>
    }
    :namesake => <p class="alert danger">"May be the same person, since their names match."</p>
    :connected(connection) => {
      <p class="alert danger">"Not independent. Both trace back to {connection.shared.name}."</p>
      <ConnectionDrawing first_name={first.name} second_name={second.name} connection={connection}/>
    }
  }
}
