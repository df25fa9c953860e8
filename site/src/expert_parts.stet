// How an expert is shown, on any screen.
import avatar { Avatar }
import icons { Icon }
import ../../src/contacts { ContactDetails }
import ../../src/expert_cards { ExpertCard }

// `matched` is the address or number by which a search found them.
pub view Byline(expert: ExpertCard, matched: Str? = none) {
  <div class="byline">
    <Avatar name={expert.name}/>
    <div>
      <a href="/experts/{expert.id}">{expert.name}</a><small>{expert.position}</small>
      if matched is some(text) { <small class="matched">{text}</small> }
    </div>
  </div>
}

pub view SubjectBadges(subjects: [Text]) {
  <span class="badges">
    for subject in subjects { <span class="badge">{subject}</span> }
  </span>
}

pub view Availability(is_willing: Bool) {
  if is_willing {
    <span class="status success">"Willing"</span>
  } else {
    <span class="status">"Not taking requests"</span>
  }
}

pub view ContactLines(contact: ContactDetails) {
  <ul class="links contact" aria-label="Contact details">
    if not contact.email.is_blank() {
      <li><Icon name={icons.mail}/><a href="mailto:{contact.email}">{contact.email}</a></li>
    }
    if not contact.phone.is_blank() { <li><Icon name={icons.phone}/>{contact.phone}</li> }
    if not contact.advice.is_blank() { <li><Icon name={icons.info}/>{contact.advice}</li> }
  </ul>
}
