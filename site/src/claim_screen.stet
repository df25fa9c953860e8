// One claim, and the experts who could be its second source.
import calls
import router
import widgets/dialog
import ../../src/claims { ClaimCard }
import ../../src/suggestions
import ./claim_parts { ClaimKicker, DueBadge }
import ./expert_parts { Byline }
import ./layout { Shell }
import ./suggestion_lists { SuggestionLists }

view ClaimScreen(id: Text) at "/claims/{id}" in Shell {
  live card = await Server.claims.one(id)
  live found = await Server.suggestions.for_claim(id)

  <title>{@card.saved.details.statement}</title>
  <header>
    <hgroup>
      <ClaimKicker details={@card.saved.details}/>
      <h1 class="statement">"“{@card.saved.details.statement}”"</h1>
    </hgroup>
    if @card.is_mine { <ClaimActions card={@card}/> }
  </header>
  <div class="row first-source">
    <span class="kicker">"First source"</span>
    <Byline expert={@card.consulted}/>
    <span class="badges end">
      if not @card.is_mine { <span class="badge">"Checker: {@card.checker}"</span> }
      <DueBadge card={@card}/>
    </span>
  </div>
  <SuggestionLists card={@card} found={@found}/>
}

view ClaimActions(card: ClaimCard) {
  live decision = calls.deciding_on(card.saved)

  <div class="row">
    if not card.has_requests {
      <button
        class="ghost"
        on.click={
          if await dialog.confirm(
            "Delete this claim?",
            accept: "Delete claim",
            is_destructive: true,
          ) {
            await Server.claims.delete(@decision.seen)
            router.replace("/")
          }
        }
      >
        "Delete"
      </button>
    }
    <a class="button" href="/claims/{card.saved.id}/edit">"Edit"</a>
  </div>
}
