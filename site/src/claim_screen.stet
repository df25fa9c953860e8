// One claim, and the experts who could be its second source.
import calls
import router
import widgets/dialog
import ../../src/account
import ../../src/claims { ClaimCard }
import ../../src/introductions
import ../../src/suggestions
import ../../src/unlisted { UnlistedCard }
import ./claim_parts { ClaimKicker, DueBadge }
import ./expert_parts { Byline }
import ./finding_parts { CloseButton, FindingBanner, ReopenButton }
import ./layout { Shell }
import ./request_tile { RequestTile }
import ./suggestion_lists { SuggestionLists }
import ./unlisted_parts { Citations, ReviewRemark, TracingBadge, UnlistedByline }

view ClaimScreen(id: Text) at "/claims/{id}" in Shell {
  live me = await Server.account.me()
  live card = await Server.claims.one(id)
  live found = await Server.suggestions.for_claim(id)
  live requests = await Server.introductions.for_claim(id)
  live accounts = await Server.introductions.accounts()
  live is_open = @card.saved.finding is none
  live asked_ids = @requests.filter(it => it.decision?.answer != :refused).map(it => it.expert.id)

  <title>{@card.saved.details.statement}</title>
  <header>
    <hgroup>
      <ClaimKicker details={@card.saved.details}/>
      <h1 class="statement">"“{@card.saved.details.statement}”"</h1>
    </hgroup>
    if @card.is_mine {
      if @is_open { <ClaimActions card={@card}/> } else { <ReopenButton saved={@card.saved}/> }
    }
  </header>
  <div class="row first-source">
    <span class="kicker">"First source"</span>
    match @card.consulted {
      :listed(expert) => <Byline expert={expert}/>
      :unlisted(person) => <UnlistedByline person={person}/>
    }
    <span class="badges end">
      if not @card.is_mine { <span class="badge">"Checker: {@card.checker}"</span> }
      if @is_open { <DueBadge card={@card}/> }
    </span>
  </div>
  if @card.saved.finding is some(finding) { <FindingBanner finding={finding}/> }
  if @card.consulted is :unlisted(person) {
    <UnlistedPanel card={@card} person={person} is_editor={@me.is_editor}/>
  }
  if not @requests.is_empty() {
    <section>
      <h2>"Introductions"</h2>
      <div class="tiles">
        for request in @requests {
          <RequestTile request={request} accounts={@accounts} is_editor={@me.is_editor}/>
        }
      </div>
    </section>
  }
  <SuggestionLists card={@card} found={@found} asked_ids={@asked_ids}/>
}

view UnlistedPanel(card: ClaimCard, person: UnlistedCard, is_editor: Bool) {
  <article class="card tile unlisted" aria-label="Unlisted first source">
    <div class="row">
      <TracingBadge person={person} is_open={card.saved.finding is none}/>
      <span class="muted">
        "Not on the list. Only this claim's checker and the editors see this person."
      </span>
      if is_editor {
        <a class="button end" href="/claims/{card.saved.id}/trace">
          if person.review?.ruling == :traced { "Correct their sources" } else { "Trace them" }
        </a>
      }
    </div>
    <Citations person={person}/>
    <ReviewRemark person={person}/>
    if card.is_mine and card.saved.finding is none and person.review?.ruling == :sent_back {
      <p class="muted">
        "Edit what you entered about them, and the claim goes to the editors again."
      </p>
    }
  </article>
}

view ClaimActions(card: ClaimCard) {
  live decision = calls.deciding_on(card.saved)

  <div class="row">
    if not card.has_requests {
      <button
        class="ghost"
        on.click={
          if await dialog.confirm(
            "Delete this claim?",
            accept: "Delete claim",
            is_destructive: true,
          ) {
            await Server.claims.delete(@decision.seen)
            router.replace("/")
          }
        }
      >
        "Delete"
      </button>
    }
    <a class="button" href="/claims/{card.saved.id}/edit">"Edit"</a>
    <CloseButton saved={card.saved}/>
  </div>
}
