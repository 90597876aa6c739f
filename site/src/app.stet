import widgets/shortcuts { Command }
import widgets/toasts
import widgets/tooltips
import ./state/belfry { Belfry, WebAudio }
import ./state/workshop
import ./views/barrel_panel { BarrelPanel }
import ./views/chart { Chart }
import ./views/chime_list { ChimeList }
import ./views/editor { Editor }
import ./views/plan { Plan }
import ./views/stage { Stage }
import ./views/suggestions { Suggestions }
import ./views/toolbar { Toolbar }

with Belfry = WebAudio {}

type Shortcut = undo | redo

const commands = [
  Command { id: Shortcut.undo, label: "Undo", keys: "mod+z" },
  Command { id: Shortcut.redo, label: "Redo", keys: "mod+shift+z" },
]

fn run(shortcut: Shortcut) {
  match shortcut {
    :undo => workshop.undo_change()
    :redo => workshop.redo_change()
  }
}

view Page() {
  var keys = shortcuts.Listener()

  <div class="page dark" on.keydown={if @keys.press(event, commands) is some(id) { run(id) }}>
    <header class="masthead">
      <hgroup>
        <h1>"One Barrel for Every Chime"</h1>
        <p>
          "Write a castle clock’s tunes. They’re overlapped so that endings double as beginnings."
        </p>
      </hgroup>
      <Toolbar/>
    </header>
    <main>
      if workshop.is_unreadable {
        <p class="alert warning" role="alert">
          "The chimes that were saved in this browser can’t be read. A change here will take their place."
        </p>
      }
      <Stage/>
      <div class="bench">
        <ChimeList/>
        <Editor/>
        <BarrelPanel/>
      </div>
      <Suggestions/>
      <Plan/>
      <Chart/>
    </main>
    <toasts.ToastList/>
    <tooltips.Tooltips/>
  </div>
}
