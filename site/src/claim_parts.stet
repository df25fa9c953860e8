// How a claim is shown, on any screen.
import locale
import ../../src/claims { ClaimCard, ClaimDetails }

pub view ClaimKicker(details: ClaimDetails) {
  <p class="kicker">
    {details.subject}
    if not details.story.is_blank() { " · {details.story}" }
  </p>
}

pub view DueBadge(card: ClaimCard) {
  var today = locale.local_date(Clock.now())

  due = card.saved.details.due else return

  if @today is some(today) and due < today {
    <span class="badge danger">"Was due {locale.date(due)}"</span>
  } else {
    <span class="badge">"Due {locale.date(due)}"</span>
  }
}
