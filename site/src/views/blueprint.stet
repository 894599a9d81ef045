// The picture of the draft, on which its pieces are selected and moved.
import widgets/list_keys
import ../draft
import ../notices
import ../rules/bay { Bay }
import ../rules/editing { Corner, Edit, Piece, culprits, pair_of, pieces_of, wall_between }
import ../rules/garage { car_length, height, in_meters, width }
import ../rules/gate { Mouth }
import ../rules/layout { Layout }
import ../rules/plane { Direction, Point, Rect, meter }
import ./drawing { Box, placement, units, units_per_meter }
import ./gates { GateMouth }
import ./grip { Grip, aimed_at, corner_of, extent, paint_for, piece_in }
import ./paint { BayPaint }
import ./saucer { Saucer }
import ./scenery { Backdrop, Structure }

table direction_for(key: Str) -> Direction? {
  "ArrowUp"    => :up
  "ArrowRight" => :right
  "ArrowDown"  => :down
  "ArrowLeft"  => :left
  else         => none
}

fn press(event: KeyEvent) {
  if event.ctrl or event.meta or event.alt { return }
  if event.key == " " {
    select_next(if event.shift { :previous } else { :next })
  } else if draft.selected is some(piece) and direction_for(event.key) is some(direction) {
    draft.make(edit_for_arrow(piece, direction, event.shift))
  } else if draft.selected is some(piece) and event.key is "Delete" | "Backspace" {
    draft.make(:remove(piece))
  } else {
    return
  }

  event.prevent_default()
}

fn select_next(move: list_keys.Move) {
  pieces = pieces_of(draft.plan)
  current = pieces.find_where(piece => draft.selected == some(piece))
  draft.select(
    list_keys.item_after(move, current, pieces.size, :wrap, _ => true).map(it => pieces[it])
  )
}

fn edit_for_arrow(piece: Piece, direction: Direction, is_resizing: Bool) -> Edit {
  if is_resizing and piece is :obstacle(index) {
    length = if draft.plan.obstacles[index].material == :concrete { 1 } else { car_length }
    return :stretch(index, Corner { is_right: true, is_bottom: true }, direction.by(length))
  }

  :nudge(piece, direction.by(1))
}

// `from` is in meters. `change` is the edit that letting go would make to that `edition` of the
// draft.
data Drag { pointer: Int, edition: Int, grip: Grip, from: (F64, F64), change: Edit? = none }

// A press that strays by no more pixels than this hasn't begun to drag.
const slop = 3.0

// A finger that's within this many pixels of a piece's middle is on it.
const fingertip = 10.0

fn meters_at(event: PointerEvent) -> (F64, F64) {
  (event.x / event.width * F64(width), event.y / event.height * F64(height))
}

fn nearest(x: F64, y: F64) -> Point {
  Point { x: x.round().to_int_clamped(-width, width), y: y.round().to_int_clamped(-height, height) }
}

fn Drag.edit_at(self, x: F64, y: F64) -> Edit? {
  by = nearest(x - @from.0, y - @from.1)
  match @grip {
    :body(piece) => :nudge(piece, by)
    :corner(index, corner) => :stretch(index, corner, by)
    :floor => :add(try wall_between(nearest(@from.0, @from.1), nearest(x, y)))
  }
}

pub view Blueprint() {
  // A piece hears a press just before the picture does.
  var touched = Grip.floor
  var drag: Drag? = none
  var pointer_at: Point? = none

  // Any other change to the draft ends a drag, since its grip may now mean another piece.
  live pending = if @drag?.edition == some(draft.edition) { @drag?.change } else { none }

  // The draft changes, and is inspected, only when the drag ends.
  live shown = if @pending is some(change) {
    change.applied_to(draft.plan) catch _ { draft.plan }
  } else {
    draft.plan
  }

  live is_drawing = @shown.obstacles.size > draft.plan.obstacles.size
  live selected = if @is_drawing {
    some(Piece.obstacle(draft.plan.obstacles.size))
  } else {
    draft.selected
  }

  fn begin(event: PointerEvent) {
    handle = replace(edit @touched, :floor)
    if event.button != 0 or @drag is not none { return }
    reach = (if event.touch { fingertip } else { slop }) / event.width * F64(width)
    from = meters_at(event)
    grip = aimed_at(draft.plan, handle, from, reach)
    @drag = Drag { pointer: event.id, edition: draft.edition, grip, from }
    select_by_pointer(piece_in(grip))
  }

  action select_by_pointer(piece: Piece?) {
    restart if running

    // A number that's still being typed goes to its own piece first, and that doesn't end the drag.
    // The focus leaves its field in one draw, and the field has reported it by the next.
    Window.focus("blueprint")
    await next_draw()
    await next_draw()
    draft.select(piece)
    if edit @drag is some(it) { it.edition = draft.edition }
  }

  fn follow(event: PointerEvent) {
    (x, y) = meters_at(event)
    @pointer_at = nearest(x, y)
    if edit @drag is some(it) and it.pointer == event.id {
      strayed = max((x - it.from.0).abs(), (y - it.from.1).abs()) * event.width / F64(width)
      if it.change is not none or strayed > slop { it.change = it.edit_at(x, y) }
    }
  }

  fn finish(event: PointerEvent, is_kept: Bool) {
    if @drag?.pointer != some(event.id) { return }
    if is_kept and @pending is some(change) { draft.make(change) }
    @drag = none
  }

  <svg
    id="blueprint"
    class="blueprint"
    viewBox="0 0 800 500"
    tabindex="0"
    role="application"
    aria-label="Your garage"
    aria-describedby="blueprint-keys"
    on.keydown={press(event)}
    on.pointerdown={begin(event)}
    on.pointermove={follow(event)}
    on.pointerup={finish(event, true)}
    on.pointercancel={finish(event, false)}
    on.pointerleave={@pointer_at = none}
  >
    <Drawing plan={@shown}/>
    <g class="culprits">
      if @shown == draft.plan { <Culprits/> }
    </g>
    <Grips plan={@shown} selected={@selected} on.touch={@touched = value}/>
  </svg>
  <p class="readout">
    <span class="selected" aria-live="polite">
      if @selected is some(piece) {
        {notices.whereabouts(@shown, piece)}
      } else {
        <span class="invitation">"Drag a piece, or draw a wall on the floor."</span>
      }
    </span>
    if @pointer_at is some(at) { <span class="pointer">{notices.coordinates(at)}</span> }
  </p>
  <p id="blueprint-keys" class="keys">
    "Drag a wall's corner to resize it. "
    "By keyboard, Space selects, the arrows move, Shift and the arrows resize, and Delete removes."
  </p>
}

view Culprits() {
  live marked = draft.report.faults.flat_map(fault => culprits(draft.plan, fault))

  for i, piece in pieces_of(draft.plan) key i {
    if not @marked.has(piece) { continue }
    area = extent(draft.plan, piece).widened(meter / 2)
    <g class="culprit" data-piece={notices.piece_name(draft.plan, piece)}>
      <Box class="blame" area={area} rx="4"/>
      <g transform="translate({units(area.left)} {units(area.top)})">
        <circle r="10"/><text>"!"</text>
      </g>
    </g>
  }
}

// Small pieces are on top of large ones, and the selected one is on top of all.
view Grips(plan: Layout, selected: Piece?, on.touch: Grip) {
  live pieces =
    pieces_of(plan).sorted_by(piece => -extent(plan, piece).width() * extent(plan, piece).height())

  for i, piece in @pieces key i {
    <Box class="grip" area={extent(plan, piece)} on.pointerdown={on.touch(:body(piece))}/>
  }
  if selected is some(piece) {
    area = extent(plan, piece)
    <Box class="selection" area={area} on.pointerdown={on.touch(:body(piece))}/>
    if piece is :obstacle(index) {
      for i in 0..4 {
        corner = Corner { is_right: i % 2 == 1, is_bottom: i >= 2 }
        <circle
          class="corner"
          class.rising={corner.is_right != corner.is_bottom}
          cx={units(corner_of(area, corner).x)}
          cy={units(corner_of(area, corner).y)}
          r="5"
          on.pointerdown={on.touch(:corner(index, corner))}
        />
      }
    }
  }
}

view Drawing(plan: Layout) {
  live shell = plan.shell()

  <Backdrop garage={@shell}/>
  <Grid/>
  <Structure garage={@shell}/>

  // Unlike in the game, the paint is over the walls, so that it can't be lost behind one.
  if paint_for(plan) is some(paint) { <BayPaint bay={paint}/> }
  <g
    class="bay-center"
    transform="translate({plan.bay.x * units_per_meter} {plan.bay.y * units_per_meter})"
  >
    if plan.shape is none {
      <circle r="22"/>
      <path d="M -9 0 H 9 M 0 -9 V 9"/>
      <text y="38">"BAY"</text>
    }
  </g>
  for i, gate in plan.ways() key i {
    <GateMouth gate={gate} pose={plan.ship().pose} is_hinted={false}/>
  }
  <g class="arrival" transform={placement(plan.ship())}><Saucer/></g>
  <Rulers/>
}

view Grid() {
  <g class="grid">
    for x in 1..width {
      <path class.major={x % 10 == 0} d="M {x * units_per_meter} 0 V 500"/>
    }
    for y in 1..height {
      <path class.major={y % 10 == 0} d="M 0 {y * units_per_meter} H 800"/>
    }
  </g>
}

// The outer walls are numbered in meters.
view Rulers() {
  <g class="rulers">
    for x in 10..width by 10 { <text x={x * units_per_meter} y="10">"{x}"</text> }
    for y in 10..height by 10 { <text x="10" y={y * units_per_meter}>"{y}"</text> }
  </g>
}
