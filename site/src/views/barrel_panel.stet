// The barrel's picture, how much the overlaps have saved, and whether it fits.
import ../state/workshop
import ./ring { Ring }
import ./room_field { RoomField }

pub view BarrelPanel() {
  live written = workshop.tunes.sum(tune => tune.size)
  live size = workshop.barrel.size()

  <section class="panel barrel" aria-label="The barrel">
    <header><h2>"The barrel"</h2></header>
    <Ring/>
    <dl class="totals">
      <div><dt>"End to end"</dt><dd>"{@written}"</dd></div>
      <div><dt>"Overlapped"</dt><dd>"{@size}"</dd></div>
      <div><dt>"Steps saved"</dt><dd class="saved">"{@written - @size}"</dd></div>
    </dl>
    <RoomField/>
  </section>
}
