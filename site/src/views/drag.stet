// A drag on the draft's picture, from the press to the release.
import ../draft
import ../rules/editing { Edit, Piece, wall_between }
import ../rules/garage { height, width }
import ../rules/plane { Point }
import ./grip { Grip, aimed_at, piece_in }

// A press that strays by no more pixels than this hasn't begun to drag.
const slop = 3.0

// A finger that's within this many pixels of a piece's middle is on it.
const fingertip = 10.0

// `from` is in meters. `change` is the edit that letting go would make, if the drag still counts.
data Drag { pointer: Int, grip: Grip, from: (F64, F64), change: Edit? = none }

fn Drag.edit_at(self, x: F64, y: F64) -> Edit? {
  by = nearest(x - @from.0, y - @from.1)
  match @grip {
    :body(piece) => :nudge(piece, by)
    :corner(index, corner) => :stretch(index, corner, by)
    :floor => :add(try wall_between(nearest(@from.0, @from.1), nearest(x, y)))
  }
}

// `picture` is the id of the element whose pointer events are passed to this.
pub helper dragging(picture: Literal) {
  // A piece hears a press just before the picture does.
  var touched = Grip.floor
  var drag: Drag? = none

  // A drag counts only if the draft hasn't changed since it took hold, as its grip may by then mean
  // another piece.
  var changes_when_held = 0
  live pending = if draft.change_count == @changes_when_held { @drag?.change } else { none }

  fn take_hold() { @changes_when_held = draft.change_count }

  // The one change that's forgiven is the press's own: it takes the focus, and a number that was
  // still being typed then goes to its piece. The focus leaves the field in one draw, and the field
  // has reported by the next. So only then is another piece selected, and the hold renewed.
  action take_focus(piece: Piece?) {
    restart if running

    Window.focus(picture)
    await next_draw()
    await next_draw()
    draft.select(piece)
    take_hold()
  }

  // The layout to draw. The draft itself changes, and is inspected, only when the drag ends.
  pub live plan = if @pending is some(change) {
    change.applied_to(draft.plan) catch _ { draft.plan }
  } else {
    draft.plan
  }

  // A wall that's being drawn is shown as selected.
  pub live selected = if @plan.obstacles.size > draft.plan.obstacles.size {
    some(Piece.obstacle(draft.plan.obstacles.size))
  } else {
    draft.selected
  }

  pub fn touch(grip: Grip) { @touched = grip }

  pub fn begin(event: PointerEvent) {
    handle = replace(edit @touched, :floor)
    if event.button != 0 or @drag is not none { return }
    reach = (if event.touch { fingertip } else { slop }) / event.width * F64(width)
    from = meters_at(event)
    grip = aimed_at(draft.plan, handle, from, reach)
    @drag = Drag { pointer: event.id, grip, from }
    take_hold()
    take_focus(piece_in(grip))
  }

  pub fn follow(event: PointerEvent) {
    if edit @drag is some(it) and it.pointer == event.id {
      (x, y) = meters_at(event)
      strayed = max((x - it.from.0).abs(), (y - it.from.1).abs()) * event.width / F64(width)
      if it.change is not none or strayed > slop { it.change = it.edit_at(x, y) }
    }
  }

  pub fn finish(event: PointerEvent) {
    if @drag?.pointer == some(event.id) and @pending is some(change) { draft.make(change) }
    cancel(event)
  }

  pub fn cancel(event: PointerEvent) {
    if @drag?.pointer == some(event.id) { @drag = none }
  }
}

// The whole meters that are nearest to the pointer.
pub fn pointed_at(event: PointerEvent) -> Point {
  (x, y) = meters_at(event)
  nearest(x, y)
}

fn meters_at(event: PointerEvent) -> (F64, F64) {
  (event.x / event.width * F64(width), event.y / event.height * F64(height))
}

fn nearest(x: F64, y: F64) -> Point {
  Point { x: x.round().to_int_clamped(-width, width), y: y.round().to_int_clamped(-height, height) }
}
