// Opens the form for the answer to a letter.
import icons { Icon }
import ../rules/clips { Clip, Layer }
import ../rules/drafts { Draft }
import ./agreement_form { AgreementForm }

pub view RecordButton(clip: Clip, layer: Layer, start: Draft) {
  var is_open = false

  <button on.click={@is_open = true}>
    <Icon name={icons.file_pen_line}/>"Record an agreement"
  </button>
  if @is_open {
    <AgreementForm clip={clip} layer={layer} start={start} on.close={@is_open = false}/>
  }
}
