import widgets/shortcuts { Command }
import widgets/toasts
import widgets/tooltips
import ./plan
import ./views/planner { Planner }
import ./views/toolbar { Toolbar }

type Shortcut = undo | redo

const commands = [
  Command { id: Shortcut.undo, label: "Undo", keys: "mod+z" },
  Command { id: Shortcut.redo, label: "Redo", keys: "mod+shift+z" },
]

view Page() {
  var listener = shortcuts.Listener()

  fn run_shortcut(key: KeyEvent) {
    match @listener.press(key, commands) {
      some(:undo) => plan.step_back()
      some(:redo) => plan.step_forward()
      none => {}
    }
  }

  <div class="page" on.keydown={run_shortcut(event)}>
    <header class="masthead">
      <hgroup>
        <h1>"Six Clients, " <em>"One Month"</em></h1>
        <p>"Slide your hours among your clients, and see what they really pay, and when."</p>
      </hgroup>
      <Toolbar/>
    </header>
    <main>
      if plan.is_unreadable {
        <p class="alert warning" role="alert">
          "The plan that this browser kept couldn't be read, so this is the sample."
        </p>
      }
      <Planner/>
    </main>
    <toasts.ToastList/>
    <tooltips.Tooltips/>
  </div>
}
