// One expert's profile.
import calls
import icons { Icon }
import router
import widgets/dialog
import ../../src/account
import ../../src/expert_cards { ExpertCard }
import ../../src/experts
import ./expert_parts { Availability, ContactLines, SubjectBadges }
import ./layout { Shell }
import ./map_drawing { MapDrawing }
import ./source_parts { SourceItem }

view ExpertScreen(id: Text) at "/experts/{id}" in Shell {
  live me = await Server.account.me()
  live profile = await Server.experts.profile(id)
  live expert = @profile.card

  <title>{@expert.name}</title>
  <header>
    <hgroup><h1>{@expert.name}</h1><p>{@expert.position}</p></hgroup>
    <div class="row">
      if @me.is_editor {
        <DeleteButton expert={@expert}/>
        <a class="button" href="/experts/{id}/edit">"Edit"</a>
      }
      <a class="button" href="/compare?first={id}">"Compare with…"</a>
    </div>
  </header>
  <div class="row">
    <SubjectBadges subjects={@expert.subjects}/>
    <Availability is_willing={@expert.is_willing}/>
  </div>
  <div class="columns">
    <section aria-label="What they rely on">
      <h2>"What they rely on"</h2>
      if @expert.relies_on.is_empty() {
        <p class="alert warning">
          "No sources are recorded, so they can't be called independent of anyone."
        </p>
      }
      <ul class="links">
        for source in @expert.relies_on { <SourceItem source={source}/> }
      </ul>
    </section>
    <section>
      <h2>"How to reach them"</h2>
      if @profile.contact is some(contact) {
        <ContactLines contact={contact}/>
      } else {
        <p class="locked">
          <Icon name={icons.lock}/>
          if @expert.is_willing {
            "You'll see this once an editor grants your request for an introduction."
          } else {
            "They don't want to be contacted at present."
          }
        </p>
      }
    </section>
  </div>
  if not @expert.relies_on.is_empty() {
    <section><h2>"Where their knowledge comes from"</h2><MapDrawing map={@profile.map}/></section>
  }
}

view DeleteButton(expert: ExpertCard) {
  live decision = calls.deciding_on(expert)

  <button
    class="ghost"
    on.click={
      if await dialog.confirm(
        "Delete {expert.name}?",
        accept: "Delete expert",
        is_destructive: true,
      ) {
        await Server.experts.delete(@decision.seen)
        router.replace("/experts")
      }
    }
  >
    "Delete"
  </button>
}
