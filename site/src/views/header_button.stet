// A button that answers a tap even while another finger is on the pad. A browser sends no click
// then, so this acts as the touch ends, and cancels the click that might follow.

// A browser may give a button a touch that lands just beside it. That's still a tap if it strays by
// no more pixels than this.
const slop = 3.0

fn is_over(event: PointerEvent) -> Bool {
  0.0 <= event.x <= event.width and 0.0 <= event.y <= event.height
}

pub view HeaderButton(children: view(), on.press, ...button) {
  // Where each pointer came down, until it slides off.
  var landings = Map<Int, (F64, F64)>()
  var is_tapped = false

  fn follow(event: PointerEvent) {
    (x, y) = @landings.get(event.id) else return
    if not is_over(event) and max((event.x - x).abs(), (event.y - y).abs()) > slop {
      _ = @landings.swap_remove(event.id)
    }
  }

  fn lift(event: PointerEvent, is_kept: Bool) {
    landing = @landings.swap_remove(event.id)
    @is_tapped = is_kept and landing is not none
  }

  // The button keeps hold of a mouse that's dragged off it, and so gets its click. One that comes
  // from a key has no count, and no place.
  <button
    on.click={if event.click_count == 0 or is_over(event) { on.press() }}
    on.pointerdown={@landings[event.id] = (event.x, event.y)}
    on.pointermove={follow(event)}
    on.pointercancel={lift(event, false)}
    on.pointerup={lift(event, true)}
    on.touchend.prevent={if replace(edit @is_tapped, false) { on.press() }}
    ...
  >
    children()
  </button>
}
