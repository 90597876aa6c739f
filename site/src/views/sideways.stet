// A box in a panel that scrolls sideways, with an arrow on each side where there's more to see.
// The arrows take no Tab stops, since a keyboard can already scroll the box.
import browser
import icons { Icon }

pub view Sideways(children: view(), ...div) {
  var box: HTMLElement? = none

  fn turn(direction: F64) {
    if @box is some(box) { box.scroll_by(direction * F64(box.client_width) / 2.0, 0.0) }
  }

  <div class="sideways" on.mount={@box = element} ...>
    children()
    <div class="arrows" aria-hidden="true">
      <div class="left" role="presentation" on.click={turn(-1.0)}>
        <span><Icon name={icons.chevron_left}/></span>
      </div>
      <div class="right" role="presentation" on.click={turn(1.0)}>
        <span><Icon name={icons.chevron_right}/></span>
      </div>
    </div>
  </div>
}
