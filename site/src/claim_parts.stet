// How a claim is shown, on any screen.
import locale
import widgets/relative_time { RelativeTime }
import ../../src/claims { ClaimCard, ClaimDetails, FirstSource }

pub fn first_name(first: FirstSource) -> Text {
  match first {
    :listed(expert) => expert.name
    :unlisted(person) => person.name
  }
}

// Where a claim's first source is compared with an expert. An unlisted one is only on the claim.
pub fn map_address(card: ClaimCard, expert_id: Str) -> Href {
  match card.consulted {
    :listed(first) => "/compare?first={first.id}&second={expert_id}"
    :unlisted(_) => "/claims/{card.saved.id}/compare/{expert_id}"
  }
}

pub view ClaimKicker(details: ClaimDetails) {
  <p class="kicker">
    {details.subject}
    if not details.story.is_blank() { " · {details.story}" }
  </p>
}

// Says which claim a card in the queue is about.
pub view ClaimHeading(card: ClaimCard, shows_due: Bool) {
  <div class="about">
    <div class="row">
      <ClaimKicker details={card.saved.details}/>
      if shows_due { <span class="end"><DueBadge card={card}/></span> }
    </div>
    <a class="statement" href="/claims/{card.saved.id}">{card.saved.details.statement}</a>
  </div>
}

pub view DueBadge(card: ClaimCard) {
  var today = locale.local_date(Clock.now())

  due = card.saved.details.due else return

  if @today is some(today) and due < today {
    <span class="badge danger">"Was due {locale.date(due)}"</span>
  } else {
    <span class="badge">"Due {locale.date(due)}"</span>
  }
}

pub view Remark(who: Str, did: Str, at: Moment, note: Str, email: Text? = none) {
  <div class="remark">
    <small class="muted">"{who} {did} · " <RelativeTime at={at} is_past={true}/></small>
    if email is some(address) { <small class="asker">{address}</small> }
    if not note.is_blank() { <p class="note">{note}</p> }
  </div>
}
