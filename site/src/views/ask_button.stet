// Opens a draft of the letter that asks for a missing permission.
import icons { Icon }
import widgets/dialog
import widgets/toasts

pub view AskButton(letter: Str) {
  var is_open = false

  <button on.click={@is_open = true}><Icon name={icons.mail}/>"Draft a request"</button>
  if @is_open {
    <dialog.Dialog aria-label="Request for permission" on.close={@is_open = false}>
      <h2>"Request for permission"</h2>
      <p class="letter">{letter}</p>
      <footer>
        <button on.click={@is_open = false}>"Close"</button>
        <button class="primary" on.click={await copy_letter(letter)}>"Copy the letter"</button>
      </footer>
    </dialog.Dialog>
  }
}

fn copy_letter(letter: Str) {
  if await Clipboard.write(letter) {
    toasts.show("Copied", kind: :success)
  } else {
    toasts.show("This browser wouldn’t copy it. Select the text instead.", kind: :error)
  }
}
