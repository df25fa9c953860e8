// Draws two experts side by side, each above the chain that leads down to the source they share.
import ../../src/comparing { Connection }
import ../../src/sources { SourceLabel }
import ./source_parts { KindIcon }

pub view ConnectionDrawing(first_name: Str, second_name: Str, connection: Connection) {
  <figure class="connection" aria-label="How {second_name} is connected to {first_name}">
    <Chain name={first_name} links={connection.first}/>
    <Chain name={second_name} links={connection.second}/>
    <div class="join"></div>
    <div class="meeting">
      <SourceBox source={connection.shared}/>
      <span class="kicker">"Shared source"</span>
    </div>
  </figure>
}

view Chain(name: Str, links: [SourceLabel]) {
  <ol aria-label="From {name}, where each relies on the next">
    <li><span class="box person">{name}</span></li>
    for source in links { <li><SourceBox source={source}/></li> }
  </ol>
}

view SourceBox(source: SourceLabel) {
  <a class="box" href="/sources/{source.id}"><KindIcon kind={source.kind}/>{source.name}</a>
}
