// The button that ends a pause, and the shield that makes a double click on it count as one.
import icons { Icon }

const double_click_time = 500ms

pub view CarryOn(is_paused: Bool, on.carry_on) {
  var shield: (F64, F64)? = none

  fn press(event: PointerEvent) {
    on.carry_on()
    if event.click_count > 0 { raise_shield(event.client_x, event.client_y) }
  }

  // The rest of a double click would fall on the pad, or on whatever has scrolled to that point.
  action raise_shield(x: F64, y: F64) {
    restart if running

    @shield = (x, y)
    await sleep(double_click_time)
    @shield = none
  }

  if is_paused {
    <button class="primary resume" autofocus on.click={press(event)}>
      <Icon name={icons.play}/>"Carry on"
    </button>
  } else if @shield is some((x, y)) {
    <div
      class="shield"
      style.left="{x}px"
      style.top="{y}px"
      on.mousedown={event.prevent_default()}
    ></div>
  }
}
