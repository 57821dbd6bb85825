// Takes an agreement's terms. A refusal leaves it open, with what was typed.
import widgets/dialog
import ../agreement_list
import ../rules/clips { Clip, Layer }
import ../rules/drafts { Draft, Refusal }
import ../rules/register { Entry }
import ../rules/rights { Country, Outlet }
import ../wording
import ./countries { Countries }
import ./date_fields { DateFields }

// An AlertDialog stays open at a click outside it, which would lose the typing.
pub view AgreementForm(clip: Clip, layer: Layer, start: Draft, editing: Entry? = none, on.close) {
  var draft = start
  var refusal: Refusal? = none
  live heading = if editing is none { "Record an agreement" } else { "Edit the agreement" }

  fn save() {
    {
      if editing is some(entry) {
        agreement_list.amend(entry, @draft)
      } else {
        agreement_list.record(clip, layer, @draft)
      }
    } catch refused {
      @refusal = refused

      // On a phone the reason may be out of sight.
      return Window.focus("refusal")
    }

    on.close()
  }

  fn tick(outlet: Outlet, is_ticked: Bool) {
    @draft.outlets =
      Outlet.all.filter(it => if it == outlet { is_ticked } else { @draft.outlets.has(it) })
  }

  <dialog.AlertDialog aria-label={@heading} on.close={on.close()}>
    <form novalidate on.submit={save()}>
      <hgroup>
        <h2>{@heading}</h2>
        <p>"For “{layer.title}” in “{clip.title}”"</p>
      </hgroup>
      if agreement_list.is_unreadable and editing is none {
        <p class="alert warning">
          "Your recorded agreements couldn’t be read. Saving this one will replace them all."
        </p>
      }
      <div class="pair">
        <label>"Reference"<input autocomplete="off" value={edit @draft.reference}/></label>
        <label>"Licensor"<input value={edit @draft.licensor}/></label>
      </div>
      <Countries
        chosen={@draft.countries}
        on.choose={@draft.countries = Country.all.filter(it => value.has(it))}
      />
      <fieldset>
        <legend>"Outlets"</legend>
        <div class="pair">
          for outlet in Outlet.all {
            <label>
              <input
                type="checkbox"
                checked={@draft.outlets.has(outlet)}
                on.change={tick(outlet, checked)}
              />
              {outlet.label}
            </label>
          }
        </div>
      </fieldset>
      <fieldset>
        <legend>"Days"</legend>
        <DateFields dates={@draft.dates} on.choose={@draft.dates = value}/>
      </fieldset>
      <fieldset>
        <legend>"Seconds"</legend>
        <div class="pair times">
          <label>"From"<input autocomplete="off" value={edit @draft.from}/></label>
          <label>"To"<input autocomplete="off" value={edit @draft.to}/></label>
        </div>
        <small class="muted">
          "The material is at {wording.times(layer.spans)}, "
          "and the clip ends at {wording.timecode(clip.length)}."
        </small>
      </fieldset>
      <label><input type="checkbox" checked={edit @draft.is_signed}/>"Signed"</label>
      if @refusal is some(refused) {
        <p id="refusal" class="alert danger" role="alert" tabindex="-1">{refused.reason()}</p>
      }
      <footer>
        <button type="button" on.click={on.close()}>"Cancel"</button>
        <button class="primary">"Save"</button>
      </footer>
    </form>
  </dialog.AlertDialog>
}
