// One source, with what it relies on and what relies on it.
import calls
import router
import widgets/dialog
import ../../src/account
import ../../src/claims { ClaimCard }
import ../../src/sources { SavedSource }
import ./claim_parts { ClaimKicker, first_name }
import ./expert_parts { Byline }
import ./layout { Shell }
import ./source_dialog { SourceDialog }
import ./source_parts { kind_name, SourceItem }

view SourceScreen(id: Text) at "/sources/{id}" in Shell {
  live me = await Server.account.me()
  live profile = await Server.sources.profile(id)
  live holders = await Server.claims.holding(id)
  live source = @profile.saved.source
  live is_unused =
    @profile.relying_sources.is_empty() and @profile.reached_by.is_empty() and @holders.is_empty()

  <title>{@source.name}</title>
  <header>
    <hgroup><p class="kicker">{kind_name(@source.kind)}</p><h1>{@source.name}</h1></hgroup>
    if @me.is_editor {
      <SourceActions saved={@profile.saved} may_delete={@is_unused}/>
    }
  </header>
  if not @source.note.is_blank() { <p class="note">{@source.note}</p> }
  <div class="columns">
    <section aria-label="What it relies on">
      <h2>"What it relies on"</h2>
      if @profile.relies_on.is_empty() { <p class="muted">"Nothing. The trail ends here."</p> }
      <ul class="links">
        for label in @profile.relies_on { <SourceItem source={label}/> }
      </ul>
    </section>
    <section aria-label="What relies on it">
      <h2>"What relies on it"</h2>
      if @profile.relying_sources.is_empty() { <p class="muted">"No other source does."</p> }
      <ul class="links">
        for label in @profile.relying_sources { <SourceItem source={label}/> }
      </ul>
    </section>
  </div>
  <section>
    <hgroup>
      <h2>"Experts who trace back to it"</h2>
      <p>
        if @profile.reached_by.is_empty() {
          "Nobody does."
        } else {
          "No two of them count as independent."
        }
      </p>
    </hgroup>
    <div class="tiles">
      for expert in @profile.reached_by { <Byline expert={expert}/> }
    </div>
  </section>
  if not @holders.is_empty() { <HoldingClaims cards={@holders}/> }
}

view HoldingClaims(cards: [ClaimCard]) {
  <section>
    <hgroup>
      <h2>"Claims that hold it"</h2>
      <p>
        "Their unlisted first sources rely on it, so it can't be deleted. Only editors see this."
      </p>
    </hgroup>
    <ul class="list claims">
      for card in cards key card.saved.id {
        <li>
          <div>
            <ClaimKicker details={card.saved.details}/>
            <a class="statement" href="/claims/{card.saved.id}">{card.saved.details.statement}</a>
            <small>"First source: {first_name(card.consulted)} · Checker: {card.checker}"</small>
          </div>
        </li>
      }
    </ul>
  </section>
}

view SourceActions(saved: SavedSource, may_delete: Bool) {
  live decision = calls.deciding_on(saved)
  var is_editing = false

  <div class="row">
    if may_delete {
      <button
        class="ghost"
        on.click={
          if await dialog.confirm(
            "Delete {saved.source.name}?",
            accept: "Delete source",
            is_destructive: true,
          ) {
            await Server.sources.delete(@decision.seen)
            router.replace("/sources")
          }
        }
      >
        "Delete"
      </button>
    }
    <button on.click={@is_editing = true}>"Edit"</button>
    if @is_editing {
      <SourceDialog saved={saved} on.save={@is_editing = false} on.cancel={@is_editing = false}/>
    }
  </div>
}
