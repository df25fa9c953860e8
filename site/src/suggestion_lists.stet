// The experts on a claim's subject: those who are independent, and those who aren't.
import ../../src/claims { ClaimCard }
import ../../src/expert_cards { ExpertCard }
import ../../src/experts
import ../../src/suggestions { SetAside, Suggestions }
import ./ask_button { AskButton }
import ./claim_parts { first_name, map_address }
import ./connection { ConnectionDrawing }
import ./expert_parts { Byline }
import ./source_parts { SourceItem }

// `asked_ids` are the experts for whom a request is waiting or has been granted.
pub view SuggestionLists(card: ClaimCard, found: Suggestions, asked_ids: [Text]) {
  name = first_name(card.consulted)
  is_unconfirmed = card.consulted is :unlisted(person) and person.review?.ruling != :traced

  <section aria-label="Independent">
    <Heading title="Independent" count={found.independent.size}>
      if is_unconfirmed {
        "Nobody can be called independent, or be asked for, until an editor has traced {name}."
      } else if card.consulted is :listed(first) and first.relies_on.is_empty() {
        "Nobody can be called independent until an editor records what {name} relies on."
      } else if found.independent.is_empty() {
        "No willing expert on this subject is known to be independent of {name}."
      } else {
        "Their recorded sources never meet those of {name}, at any depth."
      }
    </Heading>
    <div class="tiles">
      for expert in found.independent {
        <IndependentTile card={card} expert={expert} is_asked={asked_ids.has(expert.id)}/>
      }
    </div>
  </section>
  if not found.set_aside.is_empty() {
    <SetAsideList first={name} entries={found.set_aside}/>
  }
  <BylineList title="May be the same person" experts={found.namesakes}>
    "They have the first source's name, so they can't be asked for on this claim."
  </BylineList>
  <BylineList title="Not yet traced" experts={found.untraced}>
    "Two experts can only be compared once an editor has recorded sources for both."
  </BylineList>
}

view Heading(title: Str, count: Int, children: view()) {
  <hgroup><h2>"{title} " <span class="muted">"({count})"</span></h2><p>children()</p></hgroup>
}

view IndependentTile(card: ClaimCard, expert: ExpertCard, is_asked: Bool) {
  <article class="card tile">
    <Byline expert={expert}/>
    <div class="labeled">
      <p class="kicker">"Relies on"</p>
      <ul class="links">
        for source in expert.relies_on { <SourceItem source={source}/> }
      </ul>
    </div>
    <div class="row actions">
      <a class="button" href={map_address(card, expert.id)}>"Compare sources"</a>
      if is_asked {
        <span class="muted end">"Already requested"</span>
      } else if card.is_mine and card.saved.finding is none {
        <AskButton claim_id={card.saved.id} expert={expert}/>
      }
    </div>
  </article>
}

view SetAsideList(first: Str, entries: [SetAside]) {
  <section aria-label="Set aside">
    <Heading title="Set aside" count={entries.size}>
      "They share an underlying source with {first}. Each arrow means “relies on”."
    </Heading>
    <div class="tiles">
      for entry in entries key entry.expert.id {
        <article class="card tile set-aside">
          <Byline expert={entry.expert}/>
          <ConnectionDrawing
            first_name={first}
            second_name={entry.expert.name}
            connection={entry.connection}
          />
        </article>
      }
    </div>
  </section>
}

view BylineList(title: Str, experts: [ExpertCard], children: view()) {
  if experts.is_empty() { return }
  <section aria-label={title}>
    <Heading title={title} count={experts.size}>children()</Heading>
    <div class="tiles">
      for expert in experts { <Byline expert={expert}/> }
    </div>
  </section>
}
