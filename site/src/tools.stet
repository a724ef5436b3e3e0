// The buttons in the corner of a ride.
import browser
import icons { Icon }
import ./game
import ./sound

// A finger can roll this many pixels off a button, and still be tapping it.
const finger_slack = 15.0

// Whether several fingers have been down at once, since the screen was last clear of them.
var is_multi_touch = false

pub view Tools() {
  <div
    class="tools"
    on.mount={document.on_touchstart(touch => @is_multi_touch = touch.touches.size > 1)}
  >
    <Tool label={if sound.is_muted { "Unmute" } else { "Mute" }} on.press={sound.toggle()}>
      <Icon name={if sound.is_muted { icons.volume_x } else { icons.volume_2 }}/>
    </Tool>
    <Tool label="Pause" on.press={game.pause()}><Icon name={icons.pause}/></Tool>
  </div>
}

// Chromium sends no click for a tap that another finger has joined, so that tap is found here.
view Tool(label: Str, children: view(), on.press) {
  fn lift(touch: TouchEvent, button: Element) {
    if not @is_multi_touch { return }

    // A browser that does send the click would press the button twice.
    if touch.cancelable { touch.prevent_default() }
    if touch.changed_touches.any(finger => is_on(finger, button)) { on.press() }
  }

  <button
    class="icon"
    aria-label={label}
    on.click={on.press()}
    on.mount={element.on_touchend(touch => lift(touch, element))}
  >
    children()
  </button>
}

fn is_on(finger: Touch, button: Element) -> Bool {
  box = button.get_bounding_client_rect()
  box.left - finger_slack <= finger.client_x <= box.right + finger_slack
    and box.top - finger_slack <= finger.client_y <= box.bottom + finger_slack
}
