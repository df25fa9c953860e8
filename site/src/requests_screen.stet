// The editors' queue of requests and of claims to trace. A checker sees just their own.
import widgets/tabs { Panel, Tabs }
import ../../src/account
import ../../src/introductions { Account, RequestCard }
import ../../src/reviews
import ./claim_parts { ClaimHeading }
import ./layout { Shell }
import ./request_tile { RequestTile }
import ./waiting_claim_tile { WaitingClaimTile }

type Pile = waiting | decided

view RequestsScreen(edit pile: Pile = :waiting, page: u16 = 0) at "/requests" in Shell {
  live me = await Server.account.me()
  live waiting = await Server.introductions.waiting()
  live awaiting_tracing = await Server.reviews.waiting()
  live decided = await Server.introductions.decided(page)
  live accounts = await Server.introductions.accounts()

  <title>"Requests"</title>
  <header>
    <hgroup>
      <h1>"Requests"</h1>
      <p>
        if @me.is_editor {
          "Granting one shows the expert's contact details to that checker alone."
        } else {
          "The introductions that you've asked for, and your claims that are waiting to be traced."
        }
      </p>
    </hgroup>
  </header>
  <Tabs
    id="piles"
    aria-label="Which requests"
    items={Pile.all}
    selected={@pile}
    on.select={@pile = value}
  >
    view label(choice) {
      if choice is :waiting {
        "Waiting ({@waiting.size + @awaiting_tracing.size})"
      } else {
        "Decided"
      }
    }
  </Tabs>
  <Panel id="piles" class="stack">
    if @pile is :waiting {
      if not @awaiting_tracing.is_empty() {
        <h2>"Waiting to be traced"</h2>
        <div class="tiles">
          for card in @awaiting_tracing key card.saved.id {
            <WaitingClaimTile card={card} accounts={@accounts} is_editor={@me.is_editor}/>
          }
        </div>
        <h2>"Introductions"</h2>
      }
      <RequestTiles
        cards={@waiting}
        accounts={@accounts}
        is_editor={@me.is_editor}
        empty="No requests are waiting."
      />
    } else {
      <RequestTiles
        cards={@decided.cards}
        accounts={@accounts}
        is_editor={@me.is_editor}
        empty="No requests have been decided."
      />
      <nav class="row" aria-label="Pages">
        if page > 0 { <a href="/requests?pile=decided&page={page - 1}">"Newer"</a> }
        if @decided.has_more {
          <a class="end" href="/requests?pile=decided&page={Int(page) + 1}">"Older"</a>
        }
      </nav>
    }
  </Panel>
}

view RequestTiles(cards: [RequestCard], accounts: [Account], is_editor: Bool, empty: Str) {
  if cards.is_empty() { <p class="empty">{empty}</p> }
  <div class="tiles">
    for request in cards {
      <RequestTile request={request} accounts={accounts} is_editor={is_editor}>
        <ClaimHeading card={request.about} shows_due={request.decision is none}/>
      </RequestTile>
    }
  </div>
}
