// A map that things are dragged on. It turns the pointer and the arrow keys into points and steps
// on the green. Every press ends with one `on.drop` or one `on.abandon`.
//
// A finger scrolls the page, which abandons its press, unless that press has picked something up.
// `has_picked_up` says whether it has.
import ../drawing/frame { Frame }
import ../rules/geometry { Point }

pub data Press { point: Point, may_scroll: Bool }

pub view Board(
  frame: Frame,
  label: Str,
  has_picked_up: Bool,
  children: view(),
  on.press: Press,
  on.drag: Point,
  on.drop,
  on.abandon,
  on.step: (Int, Int),
) {
  // Only the first finger counts, until it's lifted.
  var pointer: Int? = none

  // Where the press was, until it has moved far enough to be a drag and not a shaky click.
  var resting_at: (F64, F64)? = none

  fn point_of(event: PointerEvent) -> Point {
    frame.point_at(event.x / event.width, event.y / event.height)
  }

  fn press(event: PointerEvent) {
    if event.button != 0 or (@pointer is some(id) and id != event.id) { return }

    // The end of an earlier press can be lost, as when a menu opens over it.
    abandon()
    (@pointer, @resting_at) = (event.id, (event.x, event.y))
    on.press(Press { point: point_of(event), may_scroll: event.touch or event.pen })
  }

  fn move(event: PointerEvent) {
    if @pointer != event.id { return }
    if @resting_at is some((x, y)) and (event.x - x).hypot(event.y - y) < 4.0 { return }
    @resting_at = none
    on.drag(point_of(event))
  }

  fn release(event: PointerEvent) {
    if @pointer != event.id { return }
    @pointer = none
    on.drop()
  }

  fn abandon() {
    if @pointer is none { return }
    @pointer = none
    on.abandon()
  }

  // Any key ends a drag, since it may change what's being dragged.
  fn handle_key(event: KeyEvent) {
    abandon()
    if event.ctrl or event.meta or event.alt { return }
    step = step_for(event.key) else return
    event.prevent_default()
    on.step(step)
  }

  <svg
    id="map"
    class="map"
    viewBox="0 0 1000 1000"
    role="application"
    tabindex="0"
    aria-label={label}
    on.pointerdown={press(event)}
    on.pointermove={move(event)}
    on.pointerup={release(event)}
    on.touchmove={if has_picked_up { event.prevent_default() }}
    on.pointercancel={abandon()}
    on.keydown={handle_key(event)}
  >
    children()
  </svg>
}

table step_for(key: Str) -> (Int, Int)? {
  "ArrowLeft"  => (-1, 0)
  "ArrowRight" => (1, 0)
  "ArrowUp"    => (0, 1)
  "ArrowDown"  => (0, -1)
  else         => none
}

// Something that's held, by a point that may be off its middle.
pub data Grip { pressed: Point, origin: Point }

pub fn Grip.moved_to(self, pointer: Point) -> Point {
  @origin.shifted(pointer.x - @pressed.x, pointer.y - @pressed.y)
}
