import widgets/shortcuts { Command }
import widgets/tabs
import widgets/toasts
import widgets/tooltips
import ./plan
import ./preferences
import ./shelf
import ./views/planner { Planner }
import ./views/saved_months { SavedMonths }
import ./views/toolbar { Toolbar }

table Screen  | title: Str {
  planner     | "Plan"
  stress_test | "Stress test"
}

type Shortcut = undo | redo

const commands = [
  Command { id: Shortcut.undo, label: "Undo", keys: "mod+z" },
  Command { id: Shortcut.redo, label: "Redo", keys: "mod+shift+z" },
]

view Page() {
  var screen = Screen.planner
  var tested_name = ""
  var listener = shortcuts.Listener()

  fn run_shortcut(key: KeyEvent) {
    match @listener.press(key, commands) {
      some(:undo) => plan.step_back()
      some(:redo) => plan.step_forward()
      none => {}
    }
  }

  <div class="page" on.keydown={run_shortcut(event)}>
    <header class="masthead">
      <hgroup>
        <h1>"Six Clients, " <em>"One Month"</em></h1>
        <p>"Slide your hours among your clients, and see what they really pay, and when."</p>
      </hgroup>
      <Toolbar on.save={(@screen, @tested_name) = (:stress_test, value)}/>
    </header>
    <main>
      <StorageWarnings/>
      <tabs.Tabs
        id="screens"
        class="screens"
        aria-label="Screens"
        items={Screen.all}
        selected={@screen}
        on.select={@screen = value}
      >
        view label(item) { {item.title} }
      </tabs.Tabs>
      <tabs.Panel id="screens">
        match @screen {
          :planner => <Planner/>
          :stress_test => <SavedMonths chosen={edit @tested_name} on.open={@screen = :planner}/>
        }
      </tabs.Panel>
    </main>
    <toasts.ToastList/>
    <tooltips.Tooltips/>
  </div>
}

view StorageWarnings() {
  if plan.is_unreadable {
    <p class="alert warning" role="alert">
      "The plan that this browser kept couldn't be read, so this is "
      if plan.is_sample { "the sample." } else { "the last one that could." }
    </p>
  }
  if shelf.is_unreadable {
    <p class="alert warning" role="alert">"The saved months in this browser couldn't be read."</p>
  }
  if preferences.is_unreadable {
    <p class="alert warning" role="alert">"The settings in this browser couldn't be read."</p>
  }

  // Stet's own notice doesn't come back once it's dismissed, and the changes go on showing.
  if plan.has_failed { <UnsavedWarning what="plan"/> }
  if shelf.has_failed { <UnsavedWarning what="saved months"/> }
  if preferences.has_failed { <UnsavedWarning what="settings"/> }
}

view UnsavedWarning(what: Str) {
  <p class="alert warning" role="alert">
    "This browser couldn't keep your latest changes to the {what}. "
    "They'll be lost when you close or reload the page."
  </p>
}
