// One request for an introduction, with its answer or the buttons that give one.
import icons { Icon }
import widgets/toasts
import ../../src/introductions { Account, RequestCard }
import ../../src/records { Answer }
import ../../src/requests
import ./claim_parts { Remark, first_name, map_address }
import ./expert_parts { Byline, ContactLines }

// `children` go at the top, to say which claim it's for. Only an editor is sent any `accounts`.
pub view RequestTile(request: RequestCard, accounts: [Account], is_editor: Bool, children: view()) {
  live asker = accounts.first_where(it => it.id == request.checker_id)
  live is_disabled = @asker?.is_disabled == true

  <article class="card tile request">
    children()
    <div class="row">
      <Byline expert={request.expert}/><AnswerBadge answer={request.decision?.answer}/>
    </div>
    <StandingLine request={request}/>
    <Remark
      who={request.about.checker}
      email={@asker?.email}
      did="asked"
      at={request.asked_at}
      note={request.note}
    />
    if request.decision is some(decision) {
      <Remark
        who={decision.editor}
        did="{decision.answer.name} it"
        at={decision.decided_at}
        note={decision.note}
      />
    }
    if request.contact is some(contact) { <ContactLines contact={contact}/> }
    if not request.expert.is_willing {
      <p class="alert warning">"{request.expert.name} is no longer willing to be contacted."</p>
    } else if request.decision?.answer == :granted and request.contact is none {
      <p class="alert warning">
        "You granted this yourself, and are no longer an editor. To see the details, ask on a new claim."
      </p>
    }
    if request.decision is none {
      if @is_disabled {
        <p class="alert warning">
          "This checker's account is disabled, so the request can't be granted."
        </p>
      }
      if is_editor {
        <DecisionForm request={request} can_grant={request.is_second_source and not @is_disabled}/>
      }
      if request.about.is_mine { <WithdrawButton request={request}/> }
    }
  </article>
}

view AnswerBadge(answer: Answer?) {
  match answer {
    none => <span class="badge warning end">"Waiting"</span>
    some(:granted) => <span class="badge success end">"Granted"</span>
    some(:refused) => <span class="badge end">"Refused"</span>
  }
}

view StandingLine(request: RequestCard) {
  first = first_name(request.about.consulted)

  <a
    class="standing"
    class.broken={request.standing is not :independent}
    href={map_address(request.about, request.expert.id)}
  >
    <Icon name={if request.standing is :independent { icons.split } else { icons.triangle_alert }}/>
    match request.standing {
      :independent => "Independent of {first}"
      :untraced => "No longer known to be independent of {first}"
      :namesake => "No longer independent of {first}. May be the same person."
      :connected(
        connection
      ) => "No longer independent of {first}. Both trace back to {connection.shared.name}."
    }
  </a>
}

view DecisionForm(request: RequestCard, can_grant: Bool) {
  live whose = "{request.about.checker}'s request for {request.expert.name}"

  <form
    class="actions"
    on.submit={
      await Server.requests.decide(request.id, form)
      toasts.show("Your decision is saved.", kind: :success)
    }
  >
    <div>
      <textarea
        name="note"
        rows="1"
        aria-label="Note on {@whose}"
        placeholder="A note for {request.about.checker}. A refusal needs one."
      ></textarea>
    </div>
    <div class="row">
      <button class="end" name="answer" value="refused" aria-label="Refuse {@whose}">
        "Refuse"
      </button>
      if can_grant {
        <button class="primary" name="answer" value="granted" aria-label="Grant {@whose}">
          "Grant"
        </button>
      }
    </div>
  </form>
}

view WithdrawButton(request: RequestCard) {
  <div class="row actions">
    <button
      class="end"
      aria-label="Withdraw the request for {request.expert.name}"
      on.click={await Server.requests.withdraw(request.id)}
    >
      "Withdraw"
    </button>
  </div>
}
