// The screens on which a checker enters a claim or corrects one.
import editing { Draft }
import locale
import router
import widgets/combobox { SelectField }
import widgets/toasts
import ../../src/claims { ClaimCard, ClaimDetails }
import ../../src/experts { ExpertCard }
import ../../src/unlisted { UnlistedCard }
import ./expert_parts { Byline }
import ./layout { Field, LeaveWarning, Shell }
import ./picking { best_matches, expert_option, named, searchable }
import ./source_parts { SourcePicker }
import ./unlisted_parts { Citations }

view NewClaimScreen() at "/claims/new" in Shell {
  live everyone = await Server.experts.list()
  live subjects = await Server.experts.subjects()
  var draft = Draft<ClaimDetails>.blank()

  <title>"Check a claim"</title>
  <h1>"Check a claim"</h1>
  if @everyone.is_empty() {
    <p>"First an editor has to put someone on " <a href="/experts">"the list of experts"</a> "."</p>
    return
  }
  <LeaveWarning form_id="claim-form"/>
  <form
    id="claim-form"
    class="short-form"
    edits={edit @draft}
    key={1}
    on.submit={
      drop_hidden_expert(edit @draft)
      id = await Server.claims.add(form)
      router.replace("/claims/{id}")
    }
  >
    <QuestionFields draft={edit @draft} everyone={@everyone} subjects={@subjects}/>
    <StoryFields draft={edit @draft}/>
    <footer>
      <button type="button" on.click={router.push("/")}>"Cancel"</button>
      <button class="primary">"Find a second source"</button>
    </footer>
  </form>
}

view EditClaimScreen(id: Text) at "/claims/{id}/edit" in Shell {
  live everyone = await Server.experts.list()
  live subjects = await Server.experts.subjects()
  live card = await Server.claims.one(id)
  var draft = Draft.of(@card.saved.details)

  // This waits for Save, since a request that's withdrawn before then frees the question again.
  fn drop_fixed_changes() {
    if not @card.has_requests { return }
    saved = @card.saved.details
    var dropped: List<Text> = []
    if @draft.statement.value() != saved.statement { dropped.push("the wording") }
    if @draft.subject.value() != saved.subject { dropped.push("the subject") }
    if @draft.consulted_id.value() != saved.consulted_id
        or @draft.unlisted.value() != saved.unlisted {
      dropped.push("the first expert")
    }

    if dropped.is_empty() { return }

    @draft.statement.set(saved.statement)
    @draft.subject.set(saved.subject)
    @draft.consulted_id.set(saved.consulted_id)
    @draft.unlisted.set(saved.unlisted)
    parts = locale.list(dropped)
    toasts.show(
      "Your change to {parts} wasn't kept, since an editor has been asked about this claim.",
      kind: :warning,
      duration: 0s,
    )
  }

  <title>"Edit a claim"</title>
  <h1>"Edit a claim"</h1>
  <LeaveWarning form_id="claim-form"/>
  <form
    id="claim-form"
    class="short-form"
    edits={edit @draft}
    key={id}
    on.submit={
      drop_hidden_expert(edit @draft)
      drop_fixed_changes()
      await Server.claims.update(id, form) catch refusal {
        if refusal.code != "question-fixed" { fail refusal }

        // This tab has only just heard of the request.
        drop_fixed_changes()
        await Server.claims.update(id, form)
      }
      router.push("/claims/{id}")
    }
  >
    if @card.has_requests {
      <p class="alert">
        "An editor has been asked about this claim, so only its story and date can change."
      </p>
    } else {
      <QuestionFields draft={edit @draft} everyone={@everyone} subjects={@subjects} card={@card}/>
    }
    <StoryFields draft={edit @draft}/>
    <footer>
      <button type="button" on.click={router.push("/claims/{id}")}>"Cancel"</button>
      <button class="primary">"Save"</button>
    </footer>
  </form>
}

// Either kind of first source keeps what was entered for it, in case the checker switches back. So
// call this before a save.
fn drop_hidden_expert(edit draft: Draft<ClaimDetails>) {
  if draft.unlisted.is_on() { draft.consulted_id.set(none) }
}

// `card` is the claim as it's saved, unless it's new.
view QuestionFields(
  edit draft: Draft<ClaimDetails>,
  everyone: [ExpertCard],
  subjects: [Text],
  card: ClaimCard? = none,
) {
  live saved = card?.saved.details.unlisted
  var when_hidden = @saved

  // A part that's switched off doesn't follow other people's saves, such as an editor's tracing.
  fn catch_up() {
    person = @saved else return
    if @draft.unlisted.value() == @when_hidden {
      @draft.unlisted.set(person)
    } else {
      @draft.unlisted.relies_on.saved.set(person.relies_on.saved)
    }
  }

  <label>"The claim" <textarea value={edit @draft.statement} required autofocus></textarea></label>
  <label>
    <input
      type="checkbox"
      role="switch"
      checked={edit @draft.unlisted}
      on.change={if checked { catch_up() } else { @when_hidden = @saved }}
    />
    "My first source isn't on the list"
  </label>
  if @draft.unlisted.is_on() {
    <UnlistedFields draft={edit @draft} everyone={everyone}/>
  } else {
    <ListedField draft={edit @draft} everyone={everyone}/>
    if card?.consulted is some(:unlisted(person)) { <RemovalWarning person={person}/> }
  }
  <label>
    "Subject"
    <select value={edit @draft.subject} required>
      <option value="">"Choose…"</option>
      for subject in subjects { <option value={subject}>{subject}</option> }

      // A claim keeps its subject even if no expert has that any more.
      if @draft.subject.value() is some(own) and not subjects.has(own) {
        <option value={own}>{own}</option>
      }
    </select>
  </label>
}

view ListedField(edit draft: Draft<ClaimDetails>, everyone: [ExpertCard]) {
  var search = ""
  live options = everyone.map(expert => expert_option(expert))
  live all = searchable(@options)
  live matches = best_matches(@all, @search)

  <label>
    "Expert already consulted"
    <SelectField
      aria-label="Expert already consulted"
      placeholder="Search by name or position"
      value={edit @draft.consulted_id}
      options={@matches}
      saved={@options.first_where(it => it.value == @draft.consulted_id.value())}
      on.search={@search = value}
      required
    />
  </label>
}

view RemovalWarning(person: UnlistedCard) {
  <div class="card stack unlisted">
    <p>"Saving will take {person.name} off this claim, with all that's on record for them."</p>
    <Citations person={person}/>
  </div>
}

view UnlistedFields(edit draft: Draft<ClaimDetails>, everyone: [ExpertCard]) {
  live namesakes = named(everyone, @draft.unlisted.name.text())

  <div class="card stack">
    <hgroup>
      <h2>"The person already consulted"</h2>
      <p>
        "Only you and the editors will see this. An editor has to trace their sources before you can ask for an introduction, and again after any change."
      </p>
    </hgroup>
    <Field label="Name" value={edit @draft.unlisted.name} required autocomplete="off"/>
    if not @namesakes.is_empty() {
      <div class="card stack namesakes">
        <p>"Is it someone who is already listed under this name?"</p>
        for expert in @namesakes {
          <div>
            <Byline expert={expert}/>
            <button
              type="button"
              aria-label="Pick {expert_option(expert).label} instead"
              on.click={
                @draft.unlisted.switch(false)
                @draft.consulted_id.set(expert.id)
              }
            >
              "Pick instead"
            </button>
          </div>
        }
      </div>
    }
    <Field label="Position (optional)" value={edit @draft.unlisted.position} autocomplete="off"/>
    <SourcePicker picks={edit @draft.unlisted.relies_on}/>
    <label>
      "What else they cited (optional)" <textarea value={edit @draft.unlisted.note}></textarea>
    </label>
  </div>
}

view StoryFields(edit draft: Draft<ClaimDetails>) {
  <div class="columns">
    <Field label="Story (optional)" value={edit @draft.story}/>
    <Field label="Due (optional)" type="date" value={edit @draft.due}/>
  </div>
}
