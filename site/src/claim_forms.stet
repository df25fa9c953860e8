// The screens on which a checker enters a claim or corrects one.
import editing { Draft }
import locale
import router
import widgets/combobox { Option, SelectField }
import widgets/toasts
import ../../src/claims { ClaimDetails }
import ../../src/experts { ExpertCard }
import ./layout { Field, LeaveWarning, Shell }
import ./picking { best_matches, expert_option }

view NewClaimScreen() at "/claims/new" in Shell {
  live everyone = await Server.experts.list()
  live subjects = await Server.experts.subjects()
  var draft = Draft<ClaimDetails>.blank()

  <title>"Check a claim"</title>
  <h1>"Check a claim"</h1>
  if @everyone.is_empty() {
    <p>"First an editor has to put someone on " <a href="/experts">"the list of experts"</a> "."</p>
    return
  }
  <LeaveWarning form_id="claim-form"/>
  <form
    id="claim-form"
    class="short-form"
    edits={edit @draft}
    key={1}
    on.submit={
      id = await Server.claims.add(form)
      router.replace("/claims/{id}")
    }
  >
    <QuestionFields draft={edit @draft} everyone={@everyone} subjects={@subjects}/>
    <StoryFields draft={edit @draft}/>
    <footer>
      <button type="button" on.click={router.push("/")}>"Cancel"</button>
      <button class="primary">"Find a second source"</button>
    </footer>
  </form>
}

view EditClaimScreen(id: Text) at "/claims/{id}/edit" in Shell {
  live everyone = await Server.experts.list()
  live subjects = await Server.experts.subjects()
  live card = await Server.claims.one(id)
  var draft = Draft.of(@card.saved.details)

  // This waits for Save, since a request that's withdrawn before then frees the question again.
  fn drop_fixed_changes() {
    if not @card.has_requests { return }
    saved = @card.saved.details
    var dropped: List<Text> = []
    if @draft.statement.value() != saved.statement { dropped.push("the wording") }
    if @draft.subject.value() != saved.subject { dropped.push("the subject") }
    if @draft.consulted_id.value() != saved.consulted_id { dropped.push("the first expert") }
    if dropped.is_empty() { return }

    @draft.statement.set(saved.statement)
    @draft.subject.set(saved.subject)
    @draft.consulted_id.set(saved.consulted_id)
    parts = locale.list(dropped)
    toasts.show(
      "Your change to {parts} wasn't kept, since an editor has been asked about this claim.",
      kind: :warning,
      duration: 0s,
    )
  }

  <title>"Edit a claim"</title>
  <h1>"Edit a claim"</h1>
  <LeaveWarning form_id="claim-form"/>
  <form
    id="claim-form"
    class="short-form"
    edits={edit @draft}
    key={id}
    on.submit={
      drop_fixed_changes()
      await Server.claims.update(id, form) catch refusal {
        if refusal.code != "question-fixed" { fail refusal }

        // This tab has only just heard of the request.
        drop_fixed_changes()
        await Server.claims.update(id, form)
      }
      router.push("/claims/{id}")
    }
  >
    if @card.has_requests {
      <p class="alert">
        "An editor has been asked about this claim, so only its story and date can change."
      </p>
    } else {
      <QuestionFields
        draft={edit @draft}
        everyone={@everyone}
        subjects={@subjects}
        saved={if @card.consulted is :listed(expert) { expert_option(expert) } else { none }}
      />
    }
    <StoryFields draft={edit @draft}/>
    <footer>
      <button type="button" on.click={router.push("/claims/{id}")}>"Cancel"</button>
      <button class="primary">"Save"</button>
    </footer>
  </form>
}

view QuestionFields(
  edit draft: Draft<ClaimDetails>,
  everyone: [ExpertCard],
  subjects: [Text],
  saved: Option? = none,
) {
  var search = ""
  live matches = best_matches(everyone.map(expert => expert_option(expert)), @search)

  <label>"The claim" <textarea value={edit @draft.statement} required autofocus></textarea></label>
  <label>
    "Expert already consulted"
    <SelectField
      aria-label="Expert already consulted"
      placeholder="Search by name or position"
      value={edit @draft.consulted_id}
      options={@matches}
      saved={saved}
      on.search={@search = value}
      required
    />
    <small>"If they aren't listed, ask an editor to record them and their sources."</small>
  </label>
  <label>
    "Subject"
    <select value={edit @draft.subject} required>
      <option value="">"Choose…"</option>
      for subject in subjects { <option value={subject}>{subject}</option> }

      // A claim keeps its subject even if no expert has that any more.
      if @draft.subject.value() is some(own) and not subjects.has(own) {
        <option value={own}>{own}</option>
      }
    </select>
  </label>
}

view StoryFields(edit draft: Draft<ClaimDetails>) {
  <div class="columns">
    <Field label="Story (optional)" value={edit @draft.story}/>
    <Field label="Due (optional)" type="date" value={edit @draft.due}/>
  </div>
}
