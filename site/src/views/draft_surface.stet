// An SVG that follows one pointer from pixel to pixel. `on.press` begins a draft of the project,
// which is kept when the pointer lets go, and dropped if it's interrupted.
import ../area { Area, kept_in_box }
import ../geometry { Point }
import ../state/document
import ../state/draft
import ../state/scrolling

pub data Step { from: Point, to: Point }

data Press { down: PointerEvent, at: Point, area: Area }

// With `stops_at_edge`, a pointer that has left the surface counts as being on its edge.
pub view DraftSurface(
  area: Area,
  stops_at_edge: Bool = false,
  children: view(),
  on.press: Point,
  on.step: Step,
  ...svg,
) {
  var press: Press? = none

  // A press may catch up with another tab, which mustn't reframe the picture under the pointer.
  live frame = if draft.is_open and @press is some(press) { press.area } else { area }

  fn begin(event: PointerEvent) {
    if event.button != 0 or draft.is_open { return }
    at = area.pixel_under(event)
    @press = Press { down: event, at, area }
    scrolling.hold()
    on.press(at)
  }

  fn follow(event: PointerEvent) {
    Press { down, at: from, .. } = copy (@press else return)
    to = pixel_reached(@frame, down, if stops_at_edge { kept_in_box(event) } else { event })
    if event.id != down.id or to == from { return }
    @press = Press { down, at: to, area: @frame }
    on.step(Step { from, to })
  }

  fn end(event: PointerEvent, is_kept: Bool) {
    // The page drops the draft when it hears a pointer lift, so keep a second finger from it.
    if (@press else return).down.id != event.id { return event.stop_propagation() }
    @press = none
    if is_kept { document.keep_draft() } else { draft.drop() }
  }

  <svg
    viewBox={@frame.view_box()}
    role="img"
    on.pointerdown={begin(event)}
    on.pointermove={follow(event)}
    on.pointerup={end(event, true)}
    on.pointercancel={end(event, false)}
    ...
  >
    children()
  </svg>
}

// Catching up can change what's above the surface, and so shift it. A pointer that has stayed where
// it was on the screen is still on the pixel that it pressed.
fn pixel_reached(area: Area, down: PointerEvent, now: PointerEvent) -> Point {
  (x, y) = (down.x + now.client_x - down.client_x, down.y + now.client_y - down.client_y)
  pressed = area.pixel_under(down)
  if area.pixel_under(PointerEvent { ..down, x, y }) == pressed {
    pressed
  } else {
    area.pixel_under(now)
  }
}
