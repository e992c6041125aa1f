import widgets/shortcuts { Command }
import widgets/toasts
import ./field_undo { forget_other_inputs_steps, refuse_step_elsewhere }
import ./views/chart_editor { ChartEditor }
import ./views/reports { Reports }
import ./views/summary { Summary }
import ./views/timesheet_editor { Notices }
import ./views/toolbar { Toolbar }
import ./workspace

type Shortcut = undo | redo

const commands: List<Command<Shortcut>> = [
  Command { id: :undo, label: "Undo", keys: "mod+z" },
  Command { id: :redo, label: "Redo", keys: "mod+shift+z" },
  Command { id: :redo, label: "Redo", keys: "mod+y" },
]

view Page() {
  var listener = shortcuts.Listener()

  fn use_key(key: KeyEvent) {
    // In a field, these keys are left to the browser.
    if key.in_text_field and commands.any(it => it.keys == shortcuts.keys_of(key)) {
      forget_other_inputs_steps()
    }

    shortcut = @listener.press(key, commands) else return
    match shortcut {
      :undo => workspace.undo_change()
      :redo => workspace.redo_change()
    }
  }

  <main
    class="page"
    on.keydown={use_key(event)}
    on.beforeinput={refuse_step_elsewhere(event.handle)}
  >
    <header class="masthead">
      <img src="/icon.svg" alt="" width="40" height="40"/>
      <hgroup>
        <h1>"Pay Premium Week"</h1>
        <p>"Paint the hours that pay extra, and see who gains or loses."</p>
      </hgroup>
      <Toolbar/>
    </header>
    if workspace.is_save_unreadable {
      <p class="alert warning">
        "What was saved in this browser couldn't be read, so this is the sample."
      </p>
    }
    <Summary/>
    <Notices/>
    <ChartEditor/>
    <Reports/>
    <toasts.ToastList/>
  </main>
}
