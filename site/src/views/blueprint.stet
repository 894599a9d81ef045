// The picture of the draft, on which its pieces are selected and moved.
import widgets/list_keys
import ../draft
import ../notices
import ../rules/bay { Bay }
import ../rules/editing { Corner, Edit, Piece, pair_of, pieces_of }
import ../rules/garage { car_length, height, in_meters, width }
import ../rules/gate { Mouth }
import ../rules/layout { Layout }
import ../rules/plane { Direction, Rect }
import ./drawing { Box, placement, units_per_meter }
import ./gates { GateMouth }
import ./paint { BayPaint }
import ./saucer { Saucer }
import ./scenery { Backdrop, Structure }

table direction_for(key: Str) -> Direction? {
  "ArrowUp"    => :up
  "ArrowRight" => :right
  "ArrowDown"  => :down
  "ArrowLeft"  => :left
  else         => none
}

fn press(event: KeyEvent) {
  if event.ctrl or event.meta or event.alt { return }
  if event.key == " " {
    select_next(if event.shift { :previous } else { :next })
  } else if draft.selected is some(piece) and direction_for(event.key) is some(direction) {
    draft.make(edit_for_arrow(piece, direction, event.shift))
  } else if draft.selected is some(piece) and event.key is "Delete" | "Backspace" {
    draft.make(:remove(piece))
  } else {
    return
  }

  event.prevent_default()
}

fn select_next(move: list_keys.Move) {
  pieces = pieces_of(draft.plan)
  current = pieces.find_where(piece => draft.selected == some(piece))
  draft.select(
    list_keys.item_after(move, current, pieces.size, :wrap, _ => true).map(it => pieces[it])
  )
}

fn edit_for_arrow(piece: Piece, direction: Direction, is_resizing: Bool) -> Edit {
  if is_resizing and piece is :obstacle(index) {
    length = if draft.plan.obstacles[index].material == :concrete { 1 } else { car_length }
    return :stretch(index, Corner { is_right: true, is_bottom: true }, direction.by(length))
  }

  :nudge(piece, direction.by(1))
}

pub view Blueprint() {
  <svg
    id="blueprint"
    class="blueprint"
    viewBox="0 0 800 500"
    tabindex="0"
    role="application"
    aria-label="Your garage"
    aria-describedby="blueprint-keys"
    on.keydown={press(event)}
  >
    <Drawing plan={draft.plan}/>
    if draft.selected is some(piece) { <Box class="selection" area={extent(draft.plan, piece)}/> }
  </svg>
  <p class="readout">
    <span class="selected" aria-live="polite">
      if draft.selected is some(piece) {
        {notices.whereabouts(draft.plan, piece)}
      } else {
        "Nothing is selected."
      }
    </span>
  </p>
  <p id="blueprint-keys" class="keys">
    "Space selects the next piece, the arrows move it, Shift and the arrows resize it, and Delete removes it."
  </p>
}

// The part of the picture that a piece takes up.
fn extent(plan: Layout, piece: Piece) -> Rect {
  match piece {
    :obstacle(index) => plan.obstacles[index].block().area
    :mouth(letter) => mouth_extent(pair_of(plan, letter).gate().entry)
    :twin(letter) => mouth_extent(pair_of(plan, letter).gate().exit)
    :entrance => plan.ship().bounds()
    :bay => if paint_for(plan) is some(paint) {
      paint.bounds()
    } else {
      in_meters(plan.bay.x - 3, plan.bay.y - 3, plan.bay.x + 3, plan.bay.y + 3)
    }
  }
}

// This takes in the mouth's sign.
fn mouth_extent(mouth: Mouth) -> Rect { mouth.strip(7) }

// The chosen shape is drawn even while no route leads to it.
fn paint_for(plan: Layout) -> Bay? { Bay.along(try plan.shape, [], plan.bay) }

view Drawing(plan: Layout) {
  live shell = plan.shell()

  <Backdrop garage={@shell}/>
  <Grid/>
  <Structure garage={@shell}/>
  <Rulers/>

  // Unlike in the game, the paint is over the walls, so that it can't be lost behind one.
  if paint_for(plan) is some(paint) { <BayPaint bay={paint}/> }
  <g
    class="bay-center"
    transform="translate({plan.bay.x * units_per_meter} {plan.bay.y * units_per_meter})"
  >
    if plan.shape is none {
      <circle r="22"/>
      <path d="M -9 0 H 9 M 0 -9 V 9"/>
      <text y="38">"BAY"</text>
    }
  </g>
  for i, gate in plan.ways() key i {
    <GateMouth gate={gate} pose={plan.ship().pose} is_hinted={false}/>
  }
  <g class="arrival" transform={placement(plan.ship())}><Saucer/></g>
}

view Grid() {
  <g class="grid">
    for x in 1..width {
      <path class.major={x % 10 == 0} d="M {x * units_per_meter} 0 V 500"/>
    }
    for y in 1..height {
      <path class.major={y % 10 == 0} d="M 0 {y * units_per_meter} H 800"/>
    }
  </g>
}

// The outer walls are numbered in meters.
view Rulers() {
  <g class="rulers">
    for x in 10..width by 10 { <text x={x * units_per_meter} y="10">"{x}"</text> }
    for y in 10..height by 10 { <text x="10" y={y * units_per_meter}>"{y}"</text> }
  </g>
}
