import widgets/toasts
import widgets/tooltips
import ./state/belfry { Belfry, WebAudio }
import ./state/saving
import ./state/undo_keys
import ./views/barrel_panel { BarrelPanel }
import ./views/chart { Chart }
import ./views/chime_list { ChimeList }
import ./views/editor { Editor }
import ./views/plan { Plan }
import ./views/stage { Stage }
import ./views/suggestions { Suggestions }
import ./views/toolbar { Toolbar }

with Belfry = WebAudio {}

view Page() {
  <div
    class="page dark"
    on.keydown={undo_keys.key_in_page(event)}
    on.beforeinput={undo_keys.input_in_page(event)}
  >
    <header class="masthead">
      <hgroup>
        <h1>"One Barrel for Every Chime"</h1>
        <p>
          "Write a castle clock’s tunes. They’re overlapped so that endings double as beginnings."
        </p>
      </hgroup>
      <Toolbar/>
    </header>
    <main>
      if saving.is_unreadable {
        <p class="alert warning" role="alert">
          "The chimes that were saved in this browser can’t be read. A change here will take their place."
        </p>
      }
      <Stage/>
      <div class="bench">
        <ChimeList/>
        <Editor/>
        <BarrelPanel/>
      </div>
      <Suggestions/>
      <Plan/>
      <Chart/>
    </main>
    <toasts.ToastList/>
    <tooltips.Tooltips/>
  </div>
}
