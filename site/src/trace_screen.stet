// The screen on which an editor traces a claim's unlisted first source, or sends the claim back.
import editing { Draft }
import router
import ../../share/picks { Picks }
import ../../src/account
import ../../src/claims
import ../../src/reviews
import ../../src/unlisted { UnlistedCard }
import ./claim_parts { ClaimHeading }
import ./layout { LeaveWarning, Shell }
import ./source_adder { EditorsSourcePicker, SourceAdder }
import ./unlisted_parts { Citations, ReviewRemark, UnlistedByline }

view TraceScreen(id: Text) at "/claims/{id}/trace" in Shell {
  live me = await Server.account.me()
  live card = await Server.claims.one(id)
  live is_open = @card.saved.finding is none

  // This doesn't follow the claim, since an answer has to be about what the editor has read.
  var opened = @card.consulted
  var attempt = 0

  <title>"Trace a first source"</title>
  <h1>"Trace a first source"</h1>
  if not @me.is_editor {
    <p>"Only an editor can do that."</p>
    return
  }
  if @opened is :listed(_) {
    <p>"The first source of " <a href="/claims/{id}">"this claim"</a> " is on the list."</p>
  }

  :unlisted(person) = @opened else return

  if not (@card.consulted is :unlisted(current) and current.revision == person.revision) {
    <div class="alert warning short-form" role="status">
      <div class="stack">
        <span>"This person has been changed or answered for since you opened this screen."</span>
        <div class="row">
          <button on.click={@opened = @card.consulted}>"Keep my changes"</button>
          <button on.click={(@opened, @attempt) = (@card.consulted, @attempt + 1)}>
            "Start again"
          </button>
        </div>
      </div>
    </div>
  }
  <article class="card tile unlisted short-form">
    <ClaimHeading card={@card} shows_due={@is_open}/>
    <UnlistedByline person={person}/>
    <Citations person={person}/>
    <ReviewRemark person={person}/>
  </article>
  <Answers key={@attempt} id={id} person={person} is_open={@is_open}/>
}

const form_id = "trace-form"

view Answers(id: Text, person: UnlistedCard, is_open: Bool) {
  live saved = person.relies_on.map(source => source.id)
  var draft = Draft<Picks>.blank().preset((edit picks) => picks.saved.set(@saved))
  var is_adding_source = false

  // An editor who keeps their changes goes on from the person's sources as they are now.
  task catch_up {
    restart on @saved

    @draft.saved.set(@saved)
  }

  fn confirm(picks: Picks) {
    await Server.reviews.trace(id, person.revision, picks.shown())
  }

  <LeaveWarning form_id={form_id}/>
  <form
    id={form_id}
    class="short-form"
    edits={edit @draft}
    key={id}
    on.submit={
      await confirm(form)
      router.push("/claims/{id}")
    }
  >
    <hgroup>
      <h2>"Confirm their sources"</h2>
      <p>
        "A source that you record joins the list that every checker sees, so don't name them in it."
      </p>
    </hgroup>
    <EditorsSourcePicker picks={edit @draft} is_adding={edit @is_adding_source}/>
    <footer>
      <button type="button" on.click={router.push("/claims/{id}")}>"Cancel"</button>
      <button class="primary">"Confirm sources"</button>
    </footer>
  </form>
  <SourceAdder picks={edit @draft} is_adding={edit @is_adding_source}/>
  if is_open and person.review is none {
    <form
      class="short-form"
      on.submit={
        await Server.reviews.send_back(id, person.revision, form)
        router.push("/claims/{id}")
      }
    >
      <h2>"Or send the claim back"</h2>
      <label>"Reason" <textarea name="reason"></textarea></label>
      <footer><button>"Send back"</button></footer>
    </form>
  }
}
