// Experts' contact details, as they're saved and as they're sent. Only `contact_for` reads them,
// and it asks access.stet who may. main.stet lists the exports that may call it, and privacy.stet
// proves that those queries give no hint of anyone else's.
import calls
import server/backend { User }
import server/private_rows { Private }
import ./access
import ./records { Contact, EmailAddress, Note, Phone }
import ./state { State }

pub data ContactDetails { email: EmailAddress, phone: Phone, advice: Note }

// What the list can be searched by, beyond an expert's card. The advice isn't searched.
pub data DirectoryEntry { key id: Text, email: Text, phone: Text }

// ## Sending

// Whether `shown` is this expert's own details if the user may see them, and otherwise nothing.
pub spec fn is_contact_for(db: State, user: User, id: Str, shown: ContactDetails?) -> Bool {
  if access.may_contact(db, user, id) and access.saved_contact(db, id) is some(saved) {
    shown == ContactDetails { email: saved.email, phone: saved.phone, advice: saved.advice }
  } else {
    shown is none
  }
}

pub fn contact_for(db: State, user: User, id: Str) -> ContactDetails? {
  claim is_contact_for(db, user, id, result)

  Contact { email, phone, advice } = try access.contact(db, user, id)
  ContactDetails { email, phone, advice }
}

// Whether the user may see each entry, and it has that expert's own address and number.
pub spec fn has_only_visible(db: State, user: User, entries: [DirectoryEntry]) -> Bool {
  every entry in entries {
    access.may_contact(db, user, entry.id)
      and access.saved_contact(db, entry.id) is some(saved)
      and entry.email == saved.email
      and entry.phone == saved.phone
  }
}

pub spec fn has_all_visible(db: State, user: User, entries: [DirectoryEntry]) -> Bool {
  every id: Text {
    if db.experts.row(id) is not none
        and access.may_contact(db, user, id)
        and access.saved_contact(db, id) is not none {
      entries.any(entry => entry.id == id)
    }
  }
}

// This has just the experts whose details the user may see. To match a search against anyone else's
// would confirm a guess at them, even if they weren't shown.
pub fn directory_for(db: State, user: User) -> List<DirectoryEntry> {
  everyone = db.experts.all().keys().map(id => (id, contact_for(db, user, id)))
  everyone.filter_map(((id, visible)) => {
    ContactDetails { email, phone, .. } = try visible
    DirectoryEntry { id, email, phone }
  })
}

// ## Saving

pub fn check_is_reachable(entered: ContactDetails) {
  if entered.email.is_blank() and entered.phone.is_blank() {
    fail calls.invalid("A willing expert needs an email address or a phone number.")
  }
}

// The row's owner is its expert, so that no user's id can open it.
pub fn save(edit db: State, expert_id: Str, entered: ContactDetails) {
  ContactDetails { email, phone, advice } = entered
  db.contacts.put(expert_id, Private(expert_id, Contact { email, phone, advice }))
}
