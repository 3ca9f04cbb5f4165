// The first half of a double click may close, remove or scroll away what it was on, and leave the
// map under the pointer. The other half isn't meant for the map.
import browser { Element, document, window }
import ./layout { Point }

const double_click_ms = 500.0
const mouse_pixels = 16.0
const finger_pixels = 32.0

// Where on the screen it was let go, and when.
data Click { at: Point, ended_ms: F64 }

var is_pressed_off_map = false
var off_map_click: Click? = none

// This listens to the whole document, since notices are drawn outside the page's own elements.
pub fn listen() {
  document.on_pointerdown(
    event => @is_pressed_off_map = event.target?.as<Element>()?.closest("#map") is none,
    capture: true,
  )

  document.on_pointerup(
    event => if @is_pressed_off_map {
      at = Point { x: event.client_x, y: event.client_y }
      @off_map_click = Click { at, ended_ms: window.performance.now() }
    },
    capture: true,
  )
}

pub fn is_second_half(press: PointerEvent) -> Bool {
  first = @off_map_click else return false
  press.time_stamp - first.ended_ms < double_click_ms
    and first.at.distance(Point { x: press.client_x, y: press.client_y })
      < if press.touch { finger_pixels } else { mouse_pixels }
}
