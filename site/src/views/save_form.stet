// The dialog that names a month and saves it.
import unicode
import widgets/dialog
import ../month_actions
import ../plan
import ../shelf { SavedMonth }
import ../words { month_name }

pub view SaveForm(on.save: Text, on.close) {
  var typed = month_name(plan.month.period)
  live name: Text = unicode.trim(@typed)
  live is_taken = shelf.find(@name) is not none

  fn save() {
    month_actions.save(SavedMonth { name: @name, month: plan.month })
    on.save(@name)
    on.close()
  }

  <dialog.Dialog aria-label="Save this month" on.close={on.close()}>
    <form on.submit={save()}>
      <h2>"Save this month"</h2>
      <p class="muted">
        "A copy is kept in this browser, and tested against losing its biggest client."
      </p>
      <label>"Name" <input value={edit @typed} autofocus/></label>
      if @is_taken {
        <p class="warning">"A saved month already has this name. Change it to keep both."</p>
      }
      <footer>
        <button type="button" on.click={on.close()}>"Cancel"</button>
        <button class="primary" disabled={@name.is_empty()}>
          if @is_taken { "Replace it" } else { "Save" }
        </button>
      </footer>
    </form>
  </dialog.Dialog>
}
