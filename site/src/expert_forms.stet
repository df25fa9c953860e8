// The screens on which an editor adds an expert or changes one.
import editing { Draft }
import router
import widgets/combobox { MultiSelect, Option }
import ../../share/picks { Picks }
import ../../share/spelling { spelling_key }
import ../../src/account
import ../../src/contacts { ContactDetails }
import ../../src/expert_cards { ExpertCard }
import ../../src/experts { ExpertDetails }
import ./expert_parts { Byline }
import ./layout { AddressField, Field, LeaveWarning, Shell }
import ./picking { best_matches, choose, expert_option, named, searchable, shown_in }
import ./source_adder { EditorsSourcePicker, SourceAdder }

view NewExpertScreen() at "/experts/new" in Shell {
  live me = await Server.account.me()

  <title>"Add an expert"</title>
  <h1>"Add an expert"</h1>
  if @me.is_editor { <ExpertForm/> } else { <p>"Only an editor can do that."</p> }
}

view EditExpertScreen(id: Text) at "/experts/{id}/edit" in Shell {
  live saved = await Server.experts.details(id)

  <title>"Edit {@saved.name}"</title>
  <h1>"Edit {@saved.name}"</h1>
  <ExpertForm id={id} saved={@saved}/>
}

const form_id = "expert-form"

// A new expert has no `id`, and nothing `saved`.
view ExpertForm(id: Text? = none, saved: ExpertDetails? = none) {
  var draft = Draft.of(saved).preset((edit new) => if saved is none { new.is_willing.set(true) })
  var is_adding_source = false
  var namesakes: List<ExpertCard> = []
  live way_back: Href = if id is some(saved_id) { "/experts/{saved_id}" } else { "/experts" }

  <LeaveWarning form_id={form_id}/>
  <form
    id={form_id}
    class="short-form"
    data-never-store=""
    edits={edit @draft}
    key={id else "new"}
    on.submit={
      {
        if id is some(saved_id) {
          await Server.experts.update(saved_id, form)
          router.push(@way_back)
        } else {
          new_id = await Server.experts.add(form)
          router.replace("/experts/{new_id}")
        }
      } catch refusal {
        if refusal.code == "namesake" {
          @namesakes = named(await Server.experts.list(), @draft.name.text())
        }

        fail refusal
      }
    }
  >
    // In a draft of an optional, `required` would replace the name's own message with a plain one.
    <Field label="Name" value={edit @draft.name} aria-required="true" autocomplete="off"/>
    <Field label="Position (optional)" value={edit @draft.position} autocomplete="off"/>
    <SubjectPicker subjects={edit @draft.subjects}/>
    <EditorsSourcePicker picks={edit @draft.relies_on} is_adding={edit @is_adding_source}/>
    <label>
      <input type="checkbox" role="switch" checked={edit @draft.is_willing}/>
      "Willing to be introduced"
    </label>
    <ContactFields contact={edit @draft.contact}/>
    <NamesakeQuestion namesakes={named(@namesakes, @draft.name.text())}/>
    <footer>
      <button type="button" on.click={router.push(@way_back)}>"Cancel"</button>
      <button class="primary">
        if id is none { "Add expert" } else { "Save" }
      </button>
    </footer>
  </form>
  <SourceAdder picks={edit @draft.relies_on} is_adding={edit @is_adding_source}/>
}

// The ticked boxes are the save's `different_from`.
view NamesakeQuestion(namesakes: [ExpertCard]) {
  if namesakes.is_empty() { return }
  <div class="card stack namesakes">
    <hgroup>
      <h2>"Already listed under this name"</h2>
      <p>"Someone who is listed twice could be offered as their own second source."</p>
    </hgroup>
    for other in namesakes {
      <div role="group" aria-label={expert_option(other).label}>
        <Byline expert={other}/>
        <label>
          <input type="checkbox" name="different_from" value={other.id}/>
          "This is a different person"
        </label>
      </div>
    }
  </div>
}

view ContactFields(edit contact: Draft<ContactDetails>) {
  <div class="card stack">
    <hgroup>
      <h2>"How to reach them"</h2>
      <p>"A checker sees this only after an editor grants their request."</p>
    </hgroup>
    <AddressField
      label="Email"
      value={edit @contact.email}
      on.change={editing.enter(edit @contact.email, Text(@contact.email.text().trim()))}
    />
    <Field label="Phone" type="tel" value={edit @contact.phone} autocomplete="off"/>
    <label>
      "How to approach them (optional)" <textarea value={edit @contact.advice}></textarea>
    </label>
  </div>
}

view SubjectPicker(edit subjects: Draft<Picks>) {
  live known = Server.experts.subjects()
  var search = ""
  live options = @known.map(listed => subject_options(listed, @search.trim()))

  <div class="picker">
    <span aria-hidden="true">"Subjects"</span>
    <MultiSelect
      aria-label="Subjects"
      placeholder="Pick one, or type a new one"
      allows_custom={true}
      chosen={as_options(shown_in(@subjects))}
      options={@options}
      on.search={@search = value}
      on.change={choose(edit @subjects, value.map(option => option.value))}
    >
      view row(option) {
        {option.label}
        if not (@known else []).has(option.value) {
          " " <span class="badge warning">"New subject"</span>
        }
      }
    </MultiSelect>
  </div>
}

// Enter picks the first option, so that's the subject that was typed, whether it's listed or new.
fn subject_options(listed: [Text], typed: Str) -> List<Option> {
  matches = best_matches(searchable(as_options(listed)), typed)
  typed_key = spelling_key(typed)
  if typed_key.is_empty() { return matches }
  first = listed.first_where(subject => spelling_key(subject) == typed_key) else Text(typed)
  as_options([first]) + matches.filter(option => option.value != first)
}

fn as_options(texts: [Text]) -> List<Option> {
  texts.map(text => Option { value: text, label: text })
}
