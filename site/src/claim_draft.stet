// What a claim's form does with its first source, from the switch to the Save.
//
// A claim has one first source, of one of two kinds. Its draft has a field for each, since a switch
// can be tied to an optional but not to a variant. So `unlisted` is on just while the switch is,
// and each kind keeps what was entered for it while it's hidden, in case the checker switches back.
import calls { CallError }
import editing { Draft }
import locale
import widgets/toasts
import ../../src/claims { ClaimCard, ClaimDetails }
import ../../src/unlisted { UnlistedDetails }

// ## Changing from one kind to the other

// `saved` is the unlisted person who is on record, if there is one.
pub view UnlistedSwitch(edit person: Draft<UnlistedDetails?>, saved: read UnlistedDetails?) {
  var saved_when_hidden = saved

  // A hidden part doesn't follow other people's saves, so it could come back without an editor's
  // tracing. If the checker had changed the person, that stays, and only the links catch up.
  fn catch_up() {
    latest = saved else return
    if @person.value() == @saved_when_hidden {
      @person.set(latest)
    } else {
      @person.relies_on.saved.set(latest.relies_on.saved)
    }
  }

  <label>
    <input
      type="checkbox"
      role="switch"
      checked={edit @person}
      on.change={if checked { catch_up() } else { @saved_when_hidden = saved }}
    />
    "My first source isn't on the list"
  </label>
}

// For a checker who finds that their person is on the list after all.
pub fn pick_listed_instead(edit draft: Draft<ClaimDetails>, expert_id: Str) {
  draft.unlisted.switch(false)
  draft.consulted_id.set(expert_id)
}

// ## Saving

// Call this before `form` reads the draft. `card` is the claim as it's saved, unless it's new.
pub fn prepare_to_save(edit draft: Draft<ClaimDetails>, card: read ClaimCard? = none) {
  // Only the kind that's shown is saved. A hidden person already reads as none.
  if draft.unlisted.is_on() { draft.consulted_id.set(none) }

  // A request fixes the question, and the story and the date should still be saved. This waits for
  // Save, since a request that's withdrawn before then frees the question again.
  if card is some(asked) and asked.has_requests {
    restore_question(edit draft, asked.saved.details)
  }
}

// A request may overtake a save, and then the refusal is the first that this tab hears of it. That
// save is worth sending again, and any other refusal is passed on. Only the form's own handler can
// read `form`, so that has to do the sending.
pub fn prepare_to_retry(edit draft: Draft<ClaimDetails>, card: ClaimCard, refusal: CallError) {
  if refusal.code != "question-fixed" { fail refusal }
  prepare_to_save(edit draft, card)
}

// Puts back the wording, the subject and the first source, and says which of them had been changed.
fn restore_question(edit draft: Draft<ClaimDetails>, saved: ClaimDetails) {
  var dropped: List<Text> = []
  if draft.statement.value() != saved.statement { dropped.push("the wording") }
  if draft.subject.value() != saved.subject { dropped.push("the subject") }
  if draft.consulted_id.value() != saved.consulted_id or draft.unlisted.value() != saved.unlisted {
    dropped.push("the first expert")
  }

  if dropped.is_empty() { return }

  draft.statement.set(saved.statement)
  draft.subject.set(saved.subject)
  draft.consulted_id.set(saved.consulted_id)
  draft.unlisted.set(saved.unlisted)
  parts = locale.list(dropped)
  toasts.show(
    "Your change to {parts} wasn't kept, since an editor has been asked about this claim.",
    kind: :warning,
    duration: 0s,
  )
}
