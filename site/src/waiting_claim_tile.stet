// A claim that's waiting to be traced, as the queue shows it.
import ../../src/claims { ClaimCard }
import ../../src/introductions { Account }
import ./claim_parts { ClaimHeading, Remark }
import ./unlisted_parts { Citations, UnlistedByline }

// Only an editor is sent any `accounts`.
pub view WaitingClaimTile(card: ClaimCard, accounts: [Account], is_editor: Bool) {
  :unlisted(person) = card.consulted else return

  <article class="card tile unlisted">
    <ClaimHeading card={card} shows_due={true}/>
    <UnlistedByline person={person}/>
    <Citations person={person}/>
    <Remark
      who={card.checker}
      email={accounts.first_where(it => it.id == card.checker_id)?.email}
      did="asked"
      at={person.waiting_since}
      note=""
    />
    if is_editor {
      <div class="row actions">
        <a
          class="button primary end"
          href="/claims/{card.saved.id}/trace"
          aria-label="Trace {person.name}, or send the claim back"
        >
          "Trace or send back"
        </a>
      </div>
    }
  </article>
}
