// The buttons at the top of the page.
import icons { Icon }
import widgets/menus
import ../plan
import ../preferences { Currency }
import ./save_form { SaveForm }

// `on.save` gives the name of the month that has just been saved.
pub view Toolbar(on.save: Text) {
  var is_saving = false

  <div class="row toolbar">
    <UndoButtons/>
    <MoreMenu/>
    <button class="primary" on.click={@is_saving = true}>"Save month"</button>
  </div>
  if @is_saving {
    <SaveForm on.save={on.save(value)} on.close={@is_saving = false}/>
  }
}

view MoreMenu() {
  <menus.Menu class="ghost icon" aria-label="More">
    view label() { <Icon name={icons.ellipsis}/> }
    <menus.Submenu>
      view label() { "Currency" }
      for currency in Currency.all {
        <menus.RadioItem
          checked={currency == preferences.currency}
          on.click={preferences.set_currency(currency)}
        >
          {currency.label}
        </menus.RadioItem>
      }
    </menus.Submenu>
  </menus.Menu>
}

view UndoButtons() {
  <button
    class="ghost icon"
    aria-label="Undo"
    data-tip="Undo"
    disabled={not plan.can_undo}
    on.click={plan.step_back()}
  >
    <Icon name={icons.undo_2}/>
  </button>
  <button
    class="ghost icon"
    aria-label="Redo"
    data-tip="Redo"
    disabled={not plan.can_redo}
    on.click={plan.step_forward()}
  >
    <Icon name={icons.redo_2}/>
  </button>
}
