// The screens on which a checker enters a claim or corrects one. This is their markup, and
// claim_draft.stet has what the switch and Save do to the draft.
import editing { Draft }
import router
import widgets/combobox { SelectField }
import ../../src/claims { ClaimCard, ClaimDetails }
import ../../src/expert_cards { ExpertCard }
import ../../src/experts
import ../../src/unlisted { UnlistedCard, UnlistedDetails }
import ./claim_draft { UnlistedSwitch, pick_listed_instead, prepare_to_retry, prepare_to_save }
import ./expert_parts { Byline }
import ./layout { Field, LeaveWarning, Shell }
import ./picking { best_matches, expert_option, named, searchable }
import ./source_parts { SourcePicker }
import ./unlisted_parts { Citations }

const form_id = "claim-form"

view NewClaimScreen() at "/claims/new" in Shell {
  live everyone = await Server.experts.list()
  live subjects = await Server.experts.subjects()
  var draft = Draft<ClaimDetails>.blank()

  <title>"Check a claim"</title>
  <h1>"Check a claim"</h1>
  if @everyone.is_empty() {
    <p>"First an editor has to put someone on " <a href="/experts">"the list of experts"</a> "."</p>
    return
  }
  <LeaveWarning form_id={form_id}/>

  // A draft starts afresh when its form's key changes. A new claim has no id, so this never does.
  <form
    id={form_id}
    class="short-form"
    edits={edit @draft}
    key="new"
    on.submit={
      prepare_to_save(edit @draft)
      id = await Server.claims.add(form)
      router.replace("/claims/{id}")
    }
  >
    <QuestionFields draft={edit @draft} everyone={@everyone} subjects={@subjects}/>
    <StoryFields draft={edit @draft}/>
    <footer>
      <button type="button" on.click={router.push("/")}>"Cancel"</button>
      <button class="primary">"Find a second source"</button>
    </footer>
  </form>
}

view EditClaimScreen(id: Text) at "/claims/{id}/edit" in Shell {
  live everyone = await Server.experts.list()
  live subjects = await Server.experts.subjects()
  live card = await Server.claims.one(id)
  var draft = Draft.of(@card.saved.details)

  <title>"Edit a claim"</title>
  <h1>"Edit a claim"</h1>
  <LeaveWarning form_id={form_id}/>
  <form
    id={form_id}
    class="short-form"
    edits={edit @draft}
    key={id}
    on.submit={
      prepare_to_save(edit @draft, @card)
      await Server.claims.update(id, form) catch refusal {
        prepare_to_retry(edit @draft, @card, refusal)
        await Server.claims.update(id, form)
      }
      router.push("/claims/{id}")
    }
  >
    if @card.has_requests {
      <p class="alert">
        "An editor has been asked about this claim, so only its story and date can change."
      </p>
    } else {
      <QuestionFields draft={edit @draft} everyone={@everyone} subjects={@subjects} card={@card}/>
    }
    <StoryFields draft={edit @draft}/>
    <footer>
      <button type="button" on.click={router.push("/claims/{id}")}>"Cancel"</button>
      <button class="primary">"Save"</button>
    </footer>
  </form>
}

// `card` is the claim as it's saved, unless it's new.
view QuestionFields(
  edit draft: Draft<ClaimDetails>,
  everyone: [ExpertCard],
  subjects: [Text],
  card: ClaimCard? = none,
) {
  <label>"The claim" <textarea value={edit @draft.statement} required autofocus></textarea></label>
  <UnlistedSwitch person={edit @draft.unlisted} saved={card?.saved.details.unlisted}/>
  if @draft.unlisted.is_on() {
    <UnlistedFields
      person={edit @draft.unlisted}
      everyone={everyone}
      on.pick={pick_listed_instead(edit @draft, value)}
    />
  } else {
    <ListedField expert_id={edit @draft.consulted_id} everyone={everyone}/>
    if card?.consulted is some(:unlisted(person)) { <RemovalWarning person={person}/> }
  }
  <label>
    "Subject"
    <select value={edit @draft.subject} required>
      <option value="">"Choose…"</option>
      for subject in subjects { <option value={subject}>{subject}</option> }

      // A claim keeps its subject even if no expert has that any more.
      if @draft.subject.value() is some(own) and not subjects.has(own) {
        <option value={own}>{own}</option>
      }
    </select>
  </label>
}

view ListedField(edit expert_id: Draft<Text?>, everyone: [ExpertCard]) {
  var search = ""
  live options = everyone.map(expert => expert_option(expert))
  live all = searchable(@options)
  live matches = best_matches(@all, @search)

  <label>
    "Expert already consulted"
    <SelectField
      aria-label="Expert already consulted"
      placeholder="Search by name or position"
      value={edit @expert_id}
      options={@matches}
      saved={@options.first_where(it => it.value == @expert_id.value())}
      on.search={@search = value}
      required
    />
  </label>
}

view RemovalWarning(person: UnlistedCard) {
  <div class="card stack unlisted">
    <p>"Saving will take {person.name} off this claim, with all that's on record for them."</p>
    <Citations person={person}/>
  </div>
}

// `on.pick` is given the id of a listed expert whom the checker picks instead.
view UnlistedFields(edit person: Draft<UnlistedDetails?>, everyone: [ExpertCard], on.pick: Text) {
  live namesakes = named(everyone, @person.name.text())

  <div class="card stack">
    <hgroup>
      <h2>"The person already consulted"</h2>
      <p>
        "Only you and the editors will see this. An editor has to trace their sources before you can ask for an introduction, and again after any change."
      </p>
    </hgroup>
    <Field label="Name" value={edit @person.name} required autocomplete="off"/>
    if not @namesakes.is_empty() {
      <div class="card stack namesakes">
        <p>"Is it someone who is already listed under this name?"</p>
        for expert in @namesakes {
          <div>
            <Byline expert={expert}/>
            <button
              type="button"
              aria-label="Pick {expert_option(expert).label} instead"
              on.click={on.pick(expert.id)}
            >
              "Pick instead"
            </button>
          </div>
        }
      </div>
    }
    <Field label="Position (optional)" value={edit @person.position} autocomplete="off"/>
    <SourcePicker picks={edit @person.relies_on}/>
    <label>
      "What else they cited (optional)" <textarea value={edit @person.note}></textarea>
    </label>
  </div>
}

view StoryFields(edit draft: Draft<ClaimDetails>) {
  <div class="columns">
    <Field label="Story (optional)" value={edit @draft.story}/>
    <Field label="Due (optional)" type="date" value={edit @draft.due}/>
  </div>
}
