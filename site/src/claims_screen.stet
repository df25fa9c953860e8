// The first screen, which has the user's own claims.
import icons { Icon }
import ../../src/claims { ClaimCard }
import ../../src/progress { Progress, Stage }
import ./claim_parts { ClaimKicker, DueBadge, first_name }
import ./finding_parts { OutcomeBadge }
import ./layout { Shell }

view ClaimsScreen() at "/" in Shell {
  live all = await Server.progress.mine()
  live open = @all.filter(it => it.card.saved.finding is none)
  live closed = @all.filter(it => it.card.saved.finding is not none)

  <title>"Your claims"</title>
  <header>
    <hgroup>
      <h1>"Your claims"</h1>
      <p>"Find a second source whose knowledge doesn't trace back to the first."</p>
    </hgroup>
    <a class="button primary" href="/claims/new">"Check a claim"</a>
  </header>
  if @all.is_empty() { <HowItWorks/> }
  <ClaimList title="Open" rows={@open}/>
  <ClaimList title="Closed" rows={@closed}/>
}

view ClaimList(title: Str, rows: [Progress]) {
  if rows.is_empty() { return }
  <section>
    <h2>{title}</h2>
    <ul class="list claims">
      for row in rows key row.card.saved.id { <ClaimRow card={row.card} stage={row.stage}/> }
    </ul>
  </section>
}

view ClaimRow(card: ClaimCard, stage: Stage) {
  <li>
    <div>
      <ClaimKicker details={card.saved.details}/>
      <a class="statement" href="/claims/{card.saved.id}">{card.saved.details.statement}</a>
      <small>"First source: {first_name(card.consulted)}"</small>
    </div>
    <span class="badges">
      if card.saved.finding is some(finding) {
        <OutcomeBadge outcome={finding.outcome}/>
      } else {
        <DueBadge card={card}/>
        <StageBadge stage={stage}/>
      }
    </span>
  </li>
}

view StageBadge(stage: Stage) {
  match stage {
    :awaiting_tracing => <span class="badge warning">"Waiting to be traced"</span>
    :sent_back => <span class="badge danger">"Sent back"</span>
    :searching => <span class="badge primary">"Needs a second source"</span>
    :waiting => <span class="badge warning">"Waiting for an editor"</span>
    :introduced => <span class="badge success">"Introduced"</span>
    :undermined => <span class="badge danger">"No longer independent"</span>
    :refused => <span class="badge danger">"Request refused"</span>
  }
}

view HowItWorks() {
  <div class="columns steps">
    <section>
      <h2><Icon name={icons.quote}/>"Enter a claim"</h2>
      <p>"Say what needs checking, and which expert you've already consulted."</p>
    </section>
    <section>
      <h2><Icon name={icons.split}/>"See who is independent"</h2>
      <p>"Anyone who draws on the same study or organization, however indirectly, is set aside."</p>
    </section>
    <section>
      <h2><Icon name={icons.handshake}/>"Ask to be introduced"</h2>
      <p>"Once an editor grants your request, you get the expert's contact details."</p>
    </section>
  </div>
}
