// Lets an editor record a source that isn't listed, without leaving their form. One form can't be
// inside another, so the picker goes in theirs and the adder after it, with the same arguments.
import editing { Draft }
import ../../share/picks { Picks }
import ./source_dialog { SourceDialog }
import ./source_parts { SourcePicker }

pub view EditorsSourcePicker(edit picks: Draft<Picks>, edit is_adding: Bool) {
  <div class="picker">
    <SourcePicker picks={edit @picks}/>
    <button type="button" class="link" on.click={@is_adding = true}>
      "Record a source that isn't listed"
    </button>
  </div>
}

pub view SourceAdder(edit picks: Draft<Picks>, edit is_adding: Bool) {
  if not @is_adding { return }
  <SourceDialog
    on.save={
      @picks.added.push(Draft.of(value))
      @is_adding = false
    }
    on.cancel={@is_adding = false}
  />
}
