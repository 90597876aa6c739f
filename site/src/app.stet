import widgets/tooltips
import ./views/barrel_panel { BarrelPanel }
import ./views/chime_list { ChimeList }
import ./views/editor { Editor }

view Page() {
  <div class="page dark">
    <header class="masthead">
      <hgroup>
        <h1>"One Barrel for Every Chime"</h1>
        <p>
          "Write a castle clock’s tunes. They’re overlapped so that endings double as beginnings."
        </p>
      </hgroup>
    </header>
    <main>
      <div class="bench">
        <ChimeList/>
        <Editor/>
        <BarrelPanel/>
      </div>
    </main>
    <tooltips.Tooltips/>
  </div>
}
