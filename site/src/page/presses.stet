// Keeps presses on the map apart from presses on what covers it, though that may move or go.
import browser
import page { Rect }

// How long the map ignores the place of something that a press has closed or folded.
const double_tap_ms = 500.0

// A panel, a question or a notice, as it stood at the time of a press.
type Cover { element: browser.Element, box: Rect, was_unfolded: Bool, pressed_at: F64 }

var covers: List<Cover> = []
var began_on_map = false

// These listeners capture, so they see the page before a press has changed it.
task watch_presses {
  document.on_pointerdown(event => @began_on_map = is_on_map(event), capture: true)
  document.on_click(event => keep_from_panels(event), capture: true)

  // Each of these can close something. The map acts when the pointer lifts, and so can close a card
  // before any click. A button acts on its click, which a screen reader may send alone. Escape and
  // the shortcuts act as the key goes down.
  document.on_pointerup(_ => note_covers(), capture: true)
  document.on_click(_ => note_covers(), capture: true)
  document.on_keydown(_ => note_covers(), capture: true)
  await until false
}

fn is_on_map(event: Event) -> Bool { event.target?.as<HTMLCanvasElement>() is not none }

// A tap's click goes to whatever is under the finger once the map has answered, which may be a
// button that has just moved there. A key's click has no `detail`.
fn keep_from_panels(click: browser.PointerEvent) {
  if not @began_on_map or click.detail == 0 { return }
  @began_on_map = false
  click.prevent_default()
  click.stop_propagation()
}

// It isn't known yet what this press will close, so every cover is noted.
fn note_covers() {
  now = window.performance.now()
  @covers.retain(cover => now - cover.pressed_at < double_tap_ms)
  for element in document.query_selector_all(".panel, dialog, .toast") {
    box = element.get_bounding_client_rect()
    @covers.push(Cover {
      element,
      box: Rect { x: box.x, y: box.y, width: box.width, height: box.height },
      was_unfolded: is_unfolded(element),
      pressed_at: now,
    })
  }
}

fn is_unfolded(element: browser.Element) -> Bool { element.matches(":has(details[open])") }

fn Cover.has_gone(self) -> Bool {
  not @element.is_connected or (@was_unfolded and not is_unfolded(@element))
}

// The second half of a double tap is aimed at what the first half closed, and not at the map.
pub fn is_stray(press: PointerEvent) -> Bool {
  @covers.any(cover => {
    press.time_stamp - cover.pressed_at < double_tap_ms
      and 0.0 <= press.client_x - cover.box.x <= cover.box.width
      and 0.0 <= press.client_y - cover.box.y <= cover.box.height
      and cover.has_gone()
  })
}
