// Tells the editors of each request and each claim to trace, and its checker of the answer. Mail
// gets forwarded, so it never has a claim, a note, contact details or an unlisted person's name.
import error
import json { Json }
import smtp
import server/backend { Tx }
import server/jobs
import server/mail
import server/members { Member }
import server/rate
import ./access
import ./account
import ./account_mail
import ./mail_settings { Mailer }
import ./request_rules { max_waiting_requests }
import ./roles { Role }
import ./state { database, State }

// The first two are about a request, and the others about a claim. A claim can wait and be answered
// many times, so those say which time they mean.
pub type Occasion = asked | decided | waiting(since: Moment) | answered(revision: Text)
pub Occasion is Json { is_saved = true }

// `about_id` is a request's or a claim's, as the occasion says.
data Notice { occasion: Occasion, about_id: Text, recipient_id: Text }

// Notices were once only about requests. One that an earlier build left unsent has to stay
// readable, so the id and the queue are both saved under the names that they had then.
Notice is Json {
  is_saved = true
  about_id as "request_id"
}

data Notices {}

Notices is jobs.Queue {
  name = "request_notices"
  Value = Notice
}

data Letter { checker_id: Text, subject: Text, news: Text, link: Href }

// How often one person is mailed about one checker's requests and claims. What's withdrawn doesn't
// count as waiting, so without this a checker could send mail without end.
const letters = rate.Rate {
  name: "request_letters",
  n: max_waiting_requests,
  per: 24h,
  burst: max_waiting_requests,
}

pub fn tell_editors(edit tx: Tx, occasion: Occasion, about_id: Str) {
  for member in tx.members.list().items {
    is_active_editor =
      member.role >= Role.editor.rank() and not member.disabled and not member.invited
    if is_active_editor {
      add(edit tx, Notice { occasion, about_id, recipient_id: member.id })
    }
  }
}

pub fn tell_checker(edit tx: Tx, occasion: Occasion, about_id: Str, checker_id: Str) {
  add(edit tx, Notice { occasion, about_id, recipient_id: checker_id })
}

// Nobody needs to be told what they've done themselves.
fn add(edit tx: Tx, notice: Notice) {
  if notice.recipient_id != tx.user_id { Notices {}.add(edit tx, notice.recipient_id, notice) }
}

// Sends notices until the server stops. account_mail.stet logs what's wrong with the settings.
pub fn send_notices() {
  (mailer, site_url) = account_mail.read_settings() catch _ { return }
  Notices {}.run_calls(database, :one_peer, job => send(mailer, site_url, job.value))
}

fn send(mailer: Mailer, site_url: Href, notice: Notice) {
  recipient = database.members().get(notice.recipient_id) else return
  letter = compose(database.state(), site_url, notice, recipient) else return
  address = smtp.Address.parse_international(recipient.name)
    else fail jobs.give_up(error.other("bad address"))
  message = smtp.Mail {
    sender: smtp.Mailbox { name: "Second Source", address: mailer.sender },
    to: [smtp.Mailbox { name: "", address }],
    subject: letter.subject,
    text: "{letter.news}\n\n{letter.link}\n",
  }

  receipt =
    rate.try_charge(letters, "{letter.checker_id} {recipient.id}", 1) else fail jobs.again_in(10m)
  deliver(mailer, message) catch failure {
    rate.refund(letters, take receipt)
    fail failure
  }

  rate.commit(take receipt)
}

fn deliver(mailer: Mailer, take message: smtp.Mail) {
  with mail.Transport = mailer.relay { jobs.require_sent(mail.try_send("", message)) }
}

// Returns none if there's no longer anything to say, as when the request has been withdrawn.
fn compose(db: State, site_url: Href, notice: Notice, recipient: Member) -> Letter? {
  // A notice may have waited for days, so this is about who they are now.
  claim if result is not none {
    checker_id = if notice.occasion is :asked | :decided {
      db.requests.row(notice.about_id)?.checker_id
    } else {
      db.claims.row(notice.about_id)?.owner
    }

    checker_id is not none
      and not recipient.disabled
      and (recipient.id == checker_id or recipient.role >= Role.editor.rank())
  }

  match notice.occasion {
    :asked | :decided => request_letter(db, site_url, notice, recipient)
    :waiting(_) | :answered(_) => tracing_letter(db, site_url, notice, recipient)
  }
}

fn request_letter(db: State, site_url: Href, notice: Notice, recipient: Member) -> Letter? {
  request = try db.requests.get(notice.about_id)
  if not access.may_be_told(recipient, request) { return none }
  (_, saved) = try access.claim_for_mail(db, recipient, request.claim_id)
  listed = try db.experts.get(request.expert_id)

  // An expert who has since been given an unlisted person's name may be that person.
  is_namesake = saved.unlisted() is some(person) and listed.is_named(person.name)
  expert = if is_namesake { "an expert" } else { listed.name }
  match (notice.occasion, request.decision) {
    (:asked, none) => Letter {
      checker_id: request.checker_id,
      subject: "A request for an introduction is waiting",
      news: "{account.name_of(db, request.checker_id)} would like to be introduced to {expert}.",
      link: "{site_url}/requests",
    }
    (:decided, some(decision)) => Letter {
      checker_id: request.checker_id,
      subject: "Your request was {decision.answer.name}",
      news: "Your request for an introduction to {expert} was {decision.answer.name}.",
      link: "{site_url}/claims/{request.claim_id}",
    }
    else => none
  }
}

fn tracing_letter(db: State, site_url: Href, notice: Notice, recipient: Member) -> Letter? {
  (checker_id, saved) = try access.claim_for_mail(db, recipient, notice.about_id)
  person = try saved.unlisted()
  match notice.occasion {
    :waiting(since) if saved.awaits_tracing() and since == person.waiting_since => Letter {
      checker_id,
      subject: "A claim is waiting to be traced",
      news: "{account.name_of(db, checker_id)} has a claim whose first source needs tracing.",
      link: "{site_url}/requests",
    }
    :answered(revision) if revision == person.revision => {
      outcome = if person.is_traced() { "first source was traced" } else { "claim was sent back" }
      Letter {
        checker_id,
        subject: "Your {outcome}",
        news: "An editor has answered, and your {outcome}.",
        link: "{site_url}/claims/{notice.about_id}",
      }
    }
    else => none
  }
}
