// The dialogs in which an editor adds a source or changes one.
import editing { Draft }
import ../../src/records { SourceKind }
import ../../src/sources { SavedSource, SourceDetails }
import ./layout { Field, FormDialog, LeaveWarning }
import ./source_parts { kind_name, SourcePicker }

pub view NewSourceDialog(on.add: Text, on.close) {
  var draft = Draft<SourceDetails>.blank().preset((edit new) => new.kind.set(:study))

  <FormDialog aria-label="New source" form_id="source-form" on.close={on.close()}>
    <LeaveWarning form_id="source-form"/>
    <form
      id="source-form"
      edits={edit @draft}
      key={1}
      on.submit={
        id = await Server.sources.add(form)
        await on.add(id)
      }
    >
      <h2>"New source"</h2>
      <SourceFields source={edit @draft}/>
      <footer>
        <button type="button" on.click={on.close()}>"Cancel"</button>
        <button class="primary">"Add source"</button>
      </footer>
    </form>
  </FormDialog>
}

pub view EditSourceDialog(saved: SavedSource, on.close) {
  var draft = Draft.of(saved.source)

  <FormDialog aria-label="Edit source" form_id="source-form" on.close={on.close()}>
    <LeaveWarning form_id="source-form"/>
    <form
      id="source-form"
      edits={edit @draft}
      key={saved.id}
      on.submit={
        await Server.sources.update(saved.id, form)
        await on.close()
      }
    >
      <h2>"Edit source"</h2>
      <SourceFields source={edit @draft} own_id={saved.id}/>
      <footer>
        <button type="button" on.click={on.close()}>"Cancel"</button>
        <button class="primary">"Save"</button>
      </footer>
    </form>
  </FormDialog>
}

view SourceFields(edit source: Draft<SourceDetails>, own_id: Str = "") {
  <Field label="Title or name" value={edit @source.name} required autofocus/>
  <label>
    "Kind"
    <select value={edit @source.kind}>
      for kind in SourceKind.all { <option value={kind.name}>{kind_name(kind)}</option> }
    </select>
  </label>
  <SourcePicker picks={edit @source.relies_on} own_id={own_id}/>
  <label>"Note (optional)" <textarea value={edit @source.note}></textarea></label>
}
