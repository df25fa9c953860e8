// The button and the dialog with which a checker asks for an introduction.
import widgets/toasts
import ../../src/expert_cards { ExpertCard }
import ../../src/requests
import ./layout { FormDialog }

const form_id = "request-form"

pub view AskButton(claim_id: Text, expert: ExpertCard) {
  var is_asking = false

  <button
    class="primary end"
    aria-label="Request an introduction to {expert.name}"
    on.click={@is_asking = true}
  >
    "Request an introduction"
  </button>
  if @is_asking {
    <FormDialog
      aria-label="Request an introduction"
      form_id={form_id}
      on.close={@is_asking = false}
    >
      <form
        id={form_id}
        on.submit={
          _ = await Server.requests.ask(claim_id, expert.id, form)
          toasts.show("Your request is with the editors.", kind: :success)
          @is_asking = false
        }
      >
        <hgroup>
          <h2>"Ask to meet {expert.name}"</h2>
          <p>"You'll see their contact details if an editor agrees."</p>
        </hgroup>
        <label>"Note for the editor (optional)" <textarea name="note" autofocus></textarea></label>
        <footer>
          <button type="button" on.click={@is_asking = false}>"Cancel"</button>
          <button class="primary">"Send request"</button>
        </footer>
      </form>
    </FormDialog>
  }
}
