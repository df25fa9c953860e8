// How a checker closes a claim, and how what they found is shown.
import calls
import widgets/dialog
import ../../src/claims { FindingDetails, SavedClaim }
import ../../src/records { Outcome }
import ./layout { FormDialog }

table wording(outcome: Outcome) -> Str {
  :confirmed => "Confirmed"
  :corrected => "Needs correcting"
  :unsettled => "Couldn't be settled"
}

table tone(outcome: Outcome) -> Literal {
  :confirmed => "success"
  :corrected => "danger"
  :unsettled => "warning"
}

pub view OutcomeBadge(outcome: Outcome) {
  <span class="badge {tone(outcome)}">{wording(outcome)}</span>
}

pub view FindingBanner(finding: FindingDetails) {
  <div class="alert {tone(finding.outcome)}">
    <div>
      <strong>{wording(finding.outcome)}</strong>
      if not finding.note.is_blank() { <p class="note">{finding.note}</p> }
    </div>
  </div>
}

const form_id = "finding-form"

pub view CloseButton(saved: SavedClaim) {
  live decision = calls.deciding_on(saved)
  var is_open = false

  <button on.click={@is_open = true}>"Record a finding"</button>
  if @is_open {
    <FormDialog aria-label="What did you find?" form_id={form_id} on.close={@is_open = false}>
      <form id={form_id} on.submit={await Server.claims.close(@decision.seen, form)}>
        <hgroup>
          <h2>"What did you find?"</h2>
          <p>"This closes the claim, and withdraws any requests that are still waiting."</p>
        </hgroup>
        <fieldset name="outcome" aria-label="Finding">
          for outcome in Outcome.all {
            <label>
              <input type="radio" name="outcome" value={outcome.name} required/>{wording(outcome)}
            </label>
          }
        </fieldset>
        <label>"Note (optional)" <textarea name="note"></textarea></label>
        <footer>
          <button type="button" on.click={@is_open = false}>"Cancel"</button>
          <button class="primary">"Close the claim"</button>
        </footer>
      </form>
    </FormDialog>
  }
}

pub view ReopenButton(saved: SavedClaim) {
  live decision = calls.deciding_on(saved)

  <button
    on.click={
      if await dialog.confirm(
        "Reopen this claim?",
        detail: "Your finding and its note will be erased.",
        accept: "Reopen claim",
      ) {
        await Server.claims.reopen(@decision.seen)
      }
    }
  >
    "Reopen"
  </button>
}
