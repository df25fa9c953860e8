// Compares any two experts, with no claim needed, or a claim's first source and an expert.
import ../../src/comparing { Comparison }
import ../../src/expert_cards { ExpertCard }
import ../../src/experts
import ./claim_parts { first_name }
import ./connection { ConnectionDrawing }
import ./layout { Shell }
import ./map_drawing { MapDrawing }
import ./picking { expert_option }

view CompareScreen(edit first: Text = "", edit second: Text = "") at "/compare" in Shell {
  live everyone = await Server.experts.list()
  live has_pair = @everyone.count(expert => expert.id == @first or expert.id == @second) == 2

  <title>"Compare"</title>
  <header>
    <hgroup><h1>"Compare two experts"</h1><p>"See whether their sources ever meet."</p></hgroup>
  </header>
  <div class="columns short-form">
    <ExpertSelect label="First expert" choices={@everyone} id={edit @first}/>
    <ExpertSelect label="Second expert" choices={@everyone} id={edit @second}/>
  </div>
  if @has_pair {
    <PairFindings first_id={@first} second_id={@second}/>
  } else {
    <p class="empty">"Choose two different experts."</p>
  }
}

view ExpertSelect(label: Str, choices: [ExpertCard], edit id: Text) {
  <label>
    {label}
    <select value={edit @id}>
      <option value="">"Choose…"</option>
      for expert in choices {
        <option value={expert.id}>{expert_option(expert).label}</option>
      }
    </select>
  </label>
}

view ClaimCompareScreen(id: Text, expert_id: Text) at "/claims/{id}/compare/{expert_id}" in Shell {
  live comparison = await Server.comparing.for_claim(id, expert_id)

  <title>"Compare"</title>
  <header>
    <hgroup>
      <h1>"{first_name(@comparison.first)} and {@comparison.second.name}"</h1>
      <p>"See whether their sources ever meet."</p>
    </hgroup>
    <a class="button" href="/claims/{id}">"Back to the claim"</a>
  </header>
  <Findings comparison={@comparison}/>
}

view PairFindings(first_id: Text, second_id: Text) {
  live loaded = Server.comparing.compare(first_id, second_id)

  if @loaded is some(comparison) { <Findings comparison={comparison}/> }
}

view Findings(comparison: Comparison) {
  <Verdict comparison={comparison}/>
  <section><h2>"Everything they rely on"</h2><MapDrawing map={comparison.map}/></section>
}

view Verdict(comparison: Comparison) {
  Comparison { first, second, .. } = comparison

  match comparison.standing {
    :independent => <p class="alert success">"Independent. Their recorded sources never meet."</p>
    :untraced => <p class="alert warning">"There's no telling. {why_untraced(comparison)}"</p>
    :namesake => <p class="alert danger">"May be the same person, since their names match."</p>
    :connected(connection) => {
      <p class="alert danger">"Not independent. Both trace back to {connection.shared.name}."</p>
      <ConnectionDrawing
        first_name={first_name(first)}
        second_name={second.name}
        connection={connection}
      />
    }
  }
}

fn why_untraced(comparison: Comparison) -> Text {
  match comparison.first {
    :unlisted(person) if person.review?.ruling != :traced => "{person.name} hasn't been traced."
    :listed(expert) if expert.relies_on.is_empty() => "{expert.name} has no recorded sources."
    else => "{comparison.second.name} has no recorded sources."
  }
}
