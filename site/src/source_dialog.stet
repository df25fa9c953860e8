// The dialog in which an editor adds a source or changes one.
import editing { Draft }
import ../../src/records { SourceKind }
import ../../src/sources { SavedSource }
import ./layout { Field, FormDialog, LeaveWarning }
import ./source_parts { kind_name, SourcePicker }

const form_id = "source-form"

// A new source has nothing `saved`. `on.save` is given the source's id.
pub view SourceDialog(saved: read SavedSource? = none, on.save: Text, on.cancel) {
  live title = if saved is none { "New source" } else { "Edit source" }
  var draft =
    Draft.of(copy saved?.source).preset((edit new) => if saved is none { new.kind.set(:study) })

  <FormDialog aria-label={@title} form_id={form_id} on.close={on.cancel()}>
    <LeaveWarning form_id={form_id}/>
    <form
      id={form_id}
      edits={edit @draft}
      key={saved?.id else "new"}
      on.submit={
        if saved?.id is some(id) {
          await Server.sources.update(id, form)
          await on.save(id)
        } else {
          id = await Server.sources.add(form)
          await on.save(id)
        }
      }
    >
      <h2>{@title}</h2>

      // In a draft of an optional, `required` would replace the name's own message.
      <Field label="Title or name" value={edit @draft.name} aria-required="true" autofocus/>
      <label>
        "Kind"
        <select value={edit @draft.kind}>
          for kind in SourceKind.all { <option value={kind.name}>{kind_name(kind)}</option> }
        </select>
      </label>
      <SourcePicker picks={edit @draft.relies_on} own_id={saved?.id else ""}/>
      <label>"Note (optional)" <textarea value={edit @draft.note}></textarea></label>
      <footer>
        <button type="button" on.click={on.cancel()}>"Cancel"</button>
        <button class="primary">
          if saved is none { "Add source" } else { "Save" }
        </button>
      </footer>
    </form>
  </FormDialog>
}
