// How a first source who isn't on the list is shown, on any screen.
import avatar { Avatar }
import ../../src/unlisted { UnlistedCard }
import ./claim_parts { Remark }
import ./source_parts { SourceItem }

pub view UnlistedByline(person: UnlistedCard) {
  <div class="byline">
    <Avatar name={person.name}/>
    <div><strong>{person.name}</strong><small>{person.position}</small></div>
  </div>
}

pub view TracingBadge(person: UnlistedCard, is_open: Bool) {
  match person.review?.ruling {
    none if is_open => <span class="badge warning">"Waiting to be traced"</span>
    none => <span class="badge">"Not traced"</span>
    some(:traced) => <span class="badge success">"Traced"</span>
    some(:sent_back) => <span class="badge danger">"Sent back"</span>
  }
}

pub view Citations(person: UnlistedCard) {
  <div class="labeled">
    <p class="kicker">"Relies on"</p>
    if person.relies_on.is_empty() { <p class="muted">"No listed source was given."</p> }
    <ul class="links">
      for source in person.relies_on { <SourceItem source={source}/> }
    </ul>
  </div>
  if not person.note.is_blank() {
    <div class="labeled"><p class="kicker">"Also cited"</p><p class="note">{person.note}</p></div>
  }
}

pub view ReviewRemark(person: UnlistedCard) {
  review = person.review else return

  <Remark
    who={review.editor}
    did={if review.ruling is :traced { "traced them" } else { "sent it back" }}
    at={review.answered_at}
    note={review.reason}
  />
}
