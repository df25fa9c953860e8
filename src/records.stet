// The rows that the server saves. A form shows the message that follows each `where`.
import email { Email }
import time
import server/store
import ../share/spelling { spelling_key }

pub type UserName = Text
  where not it.is_blank() and it.char_count() <= 100, "Enter a name of up to 100 characters."

pub type Name = Text
  where not it.is_blank() and it.char_count() <= 160, "Enter a name of up to 160 characters."

pub type Note = Text where it.char_count() <= 2_000, "Keep this to 2,000 characters."

pub type SourceKind = study | organization

// `relies_on` has the ids of other sources. Following those may lead back to this one.
pub data Source { name: Name, kind: SourceKind, note: Note, relies_on: List<Text> }

pub type Position = Text where it.char_count() <= 160, "Keep this to 160 characters."

pub type Subject = Text
  where not it.is_blank() and it.char_count() <= 60, "Enter a subject of up to 60 characters."

// `relies_on` has the ids of sources. An expert who isn't willing is never introduced, but can
// still be the one whom a checker has already consulted.
pub data Expert {
  name: Name,
  position: Position,
  subjects: List<Subject>,
  relies_on: List<Text>,
  is_willing: Bool,
}

pub fn Expert.covers(self, subject: Str) -> Bool {
  @subjects.any(own => spelling_key(own) == spelling_key(subject))
}

pub fn Expert.is_named(self, name: Str) -> Bool { spelling_key(@name) == spelling_key(name) }

// Namesakes are real, but two entries with the same position too are taken for one person.
pub fn Expert.is_listed_as(self, name: Str, position: Str) -> Bool {
  @is_named(name) and spelling_key(@position) == spelling_key(position)
}

pub type EmailAddress = Text
  where it.is_empty() or Email.read(it) is not none,
    "Enter an address such as name@example.org, in the letters a to z with no accents."

pub type Phone = Text where it.char_count() <= 40, "Keep the number to 40 characters."

// `advice` says how the expert likes to be approached.
pub data Contact { email: EmailAddress, phone: Phone, advice: Note }

pub type Ruling = traced | sent_back

// An editor's answer about an unlisted person. Only a claim that's sent back has a reason.
pub data Review { ruling: Ruling, editor_id: Text, reason: Note, answered_at: Moment }

// A first source who isn't on the list, and who belongs to one claim alone. `note` has whatever
// they cited apart from listed sources.
pub data Unlisted {
  name: Name,
  position: Position,
  relies_on: List<Text>,
  note: Note,
  revision: Text,         // Each change and each answer makes a new one.
  waiting_since: Moment,  // when the claim last joined the editors' queue
  review: Review? = none,
}

pub fn Unlisted.is_traced(self) -> Bool { @review?.ruling == :traced }

// Someone whose sources are on record: a listed expert, or a claim's own first source.
pub type Person = listed(id: Text) | unlisted(Unlisted)

pub type Statement = Text
  where not it.is_blank() and it.char_count() <= 500, "Enter a claim of up to 500 characters."

pub type Story = Text where it.char_count() <= 100, "Keep this to 100 characters."

pub type Outcome = confirmed | corrected | unsettled

pub data Finding { outcome: Outcome, note: Note }

// `consulted` is whom the checker has already asked. A finding closes the claim.
pub data Claim {
  statement: Statement,
  consulted: Person,
  subject: Subject,
  story: Story,
  due: time.Date?,
  finding: Finding? = none,
}

pub Claim is store.Row {
  version = 2

  fn upgrade(take old: ClaimV1) -> Claim {
    Claim {
      statement: old.statement,
      consulted: :listed(old.consulted_id),
      subject: old.subject,
      story: old.story,
      due: old.due,
      finding: old.finding,
    }
  }
}

// A claim as it was saved while every first source had to be on the list.
data ClaimV1 {
  statement: Statement,
  consulted_id: Text,
  subject: Subject,
  story: Story,
  due: time.Date?,
  finding: Finding? = none,
}

pub ClaimV1 is store.Row

pub fn Claim.unlisted(self) -> read Unlisted? {
  if @consulted is :unlisted(person) { person } else { none }
}

// Whether it's in the editors' queue, waiting to be traced.
pub fn Claim.awaits_tracing(self) -> Bool {
  @finding is none and @consulted is :unlisted(person) and person.review is none
}

// The story and the date don't bear on who would make a second source.
pub fn Claim.asks_the_same_as(self, other: Claim) -> Bool {
  claim result == (self == Claim { ..other, story: @story, due: @due, finding: @finding })

  @statement == other.statement and @consulted == other.consulted and @subject == other.subject
}

pub type Answer = granted | refused

pub data Decision { answer: Answer, editor_id: Text, note: Note, decided_at: Moment }

// A checker's request to be introduced to an expert. It's waiting while it has no decision.
pub data Request {
  claim_id: Text,
  checker_id: Text,
  expert_id: Text,
  note: Note,
  asked_at: Moment,
  decision: Decision? = none,
}

pub fn Request.is_granted(self) -> Bool { @decision?.answer == :granted }
