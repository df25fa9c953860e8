// The first screen, which has the user's own claims.
import icons { Icon }
import ../../src/claims { ClaimCard }
import ./claim_parts { ClaimKicker, DueBadge }
import ./layout { Shell }

view ClaimsScreen() at "/" in Shell {
  live cards = await Server.claims.mine()

  <title>"Your claims"</title>
  <header>
    <hgroup>
      <h1>"Your claims"</h1>
      <p>"Find a second source whose knowledge doesn't trace back to the first."</p>
    </hgroup>
    <a class="button primary" href="/claims/new">"Check a claim"</a>
  </header>
  if @cards.is_empty() { <HowItWorks/> }
  <ul class="list claims">
    for card in @cards key card.saved.id { <ClaimRow card={card}/> }
  </ul>
}

view ClaimRow(card: ClaimCard) {
  <li>
    <div>
      <ClaimKicker details={card.saved.details}/>
      <a class="statement" href="/claims/{card.saved.id}">{card.saved.details.statement}</a>
      <small>"First source: {card.consulted.name}"</small>
    </div>
    <span class="badges"><DueBadge card={card}/></span>
  </li>
}

view HowItWorks() {
  <div class="columns steps">
    <section>
      <h2><Icon name={icons.quote}/>"Enter a claim"</h2>
      <p>"Say what needs checking, and which expert you've already consulted."</p>
    </section>
    <section>
      <h2><Icon name={icons.split}/>"See who is independent"</h2>
      <p>"Anyone who draws on the same study or organization, however indirectly, is set aside."</p>
    </section>
    <section>
      <h2><Icon name={icons.handshake}/>"Ask to be introduced"</h2>
      <p>"Once an editor grants your request, you get the expert's contact details."</p>
    </section>
  </div>
}
