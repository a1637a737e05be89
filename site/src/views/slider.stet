// A slider that a finger sets only by dragging sideways. The browser's own jumps to wherever a
// finger lands, before it can tell whether she meant to scroll.

// This is in pixels, from the window's corner.
data Spot { x: F64, y: F64 }

type Finger = lifted | landed(Spot) | dragging | scrolling

// A finger can stray by this many pixels without meaning to.
const wobble = 6.0

fn is_sideways(from: Spot, to: Spot) -> Bool {
  (to.x - from.x).abs() > max(wobble, (to.y - from.y).abs())
}

// The thumb stays `at` its value until the caller acts on `on.slide`.
pub view Slider(at: Int, on.slide: Int, ...input) {
  var finger = Finger.lifted
  var pointer = Spot { x: 0.0, y: 0.0 }

  // After the landing, the browser offers no value until it has chosen whether to scroll. So a
  // drag is recognized here, and not as soon as the finger moves.
  fn offer(value: Int) {
    if @finger is :landed(spot) and is_sideways(spot, @pointer) { @finger = :dragging }
    if @finger is :lifted | :dragging { on.slide(value) }
  }

  <input
    type="range"
    ...
    value={at}
    on.input={offer(value)}
    // A finger enters as it lands. Hearing on.pointerdown instead would also capture the mouse.
    on.pointerenter={@pointer = Spot { x: event.client_x, y: event.client_y }}
    on.pointermove={@pointer = Spot { x: event.client_x, y: event.client_y }}
    on.touchstart={@finger = :landed(@pointer)}
    on.pointercancel={if @finger != :lifted { @finger = :scrolling }}
    on.touchcancel={@finger = :lifted}
    on.touchend={
      // Otherwise a tap would come again, as a press of the mouse.
      if @finger is :landed(_) { event.prevent_default() }
      @finger = :lifted
    }
  />
}
