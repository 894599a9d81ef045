// The picture of the draft, on which its pieces are selected and moved. This draws it, and
// passes the keys to blueprint_keys.stet and the pointer to drag.stet.
import ../draft
import ../notices
import ../rules/editing { Corner, Piece, culprits, pieces_of }
import ../rules/garage { height, width }
import ../rules/layout { Layout }
import ../rules/plane { Point, meter }
import ./blueprint_keys
import ./drag { dragging, pointed_at }
import ./drawing { Box, placement, units, units_per_meter }
import ./gates { GateMouth }
import ./grip { Grip, corner_of, extent, paint_for }
import ./paint { BayPaint }
import ./saucer { Saucer }
import ./scenery { Backdrop, Structure }

pub view Blueprint() {
  live drag = dragging("blueprint")
  var pointer_at: Point? = none

  fn follow(event: PointerEvent) {
    @pointer_at = pointed_at(event)
    @drag.follow(event)
  }

  <svg
    id="blueprint"
    class="blueprint"
    viewBox="0 0 800 500"
    tabindex="0"
    role="application"
    aria-label="Your garage"
    aria-describedby="blueprint-keys"
    on.keydown={blueprint_keys.press(event)}
    on.pointerdown={@drag.begin(event)}
    on.pointermove={follow(event)}
    on.pointerup={@drag.finish(event)}
    on.pointercancel={@drag.cancel(event)}
    on.pointerleave={@pointer_at = none}
  >
    <Drawing plan={@drag.plan}/>
    <g class="culprits">
      if @drag.plan == draft.plan { <Culprits/> }
    </g>
    <Grips plan={@drag.plan} selected={@drag.selected} on.touch={@drag.touch(value)}/>
  </svg>
  <p class="readout">
    <span class="selected" aria-live="polite">
      if @drag.selected is some(piece) {
        {notices.whereabouts(@drag.plan, piece)}
      } else {
        <span class="invitation">"Drag a piece, or draw a wall on the floor."</span>
      }
    </span>
    if @pointer_at is some(at) { <span class="pointer">{notices.coordinates(at)}</span> }
  </p>
  <p id="blueprint-keys" class="keys">
    "Drag a wall's corner to resize it. "
    "By keyboard, Space selects, the arrows move, Shift and the arrows resize, and Delete removes."
  </p>
}

view Culprits() {
  live marked = draft.report.faults.flat_map(fault => culprits(draft.plan, fault))

  for i, piece in pieces_of(draft.plan) key i {
    if not @marked.has(piece) { continue }
    area = extent(draft.plan, piece).widened(meter / 2)
    <g class="culprit" data-piece={notices.piece_name(draft.plan, piece)}>
      <Box class="blame" area={area} rx="4"/>
      <g transform="translate({units(area.left)} {units(area.top)})">
        <circle r="10"/><text>"!"</text>
      </g>
    </g>
  }
}

// Small pieces are on top of large ones, and the selected one is on top of all.
view Grips(plan: Layout, selected: Piece?, on.touch: Grip) {
  live pieces =
    pieces_of(plan).sorted_by(piece => -extent(plan, piece).width() * extent(plan, piece).height())

  for i, piece in @pieces key i {
    <Box class="grip" area={extent(plan, piece)} on.pointerdown={on.touch(:body(piece))}/>
  }
  if selected is some(piece) {
    area = extent(plan, piece)
    <Box class="selection" area={area} on.pointerdown={on.touch(:body(piece))}/>
    if piece is :obstacle(index) {
      for i in 0..4 {
        corner = Corner { is_right: i % 2 == 1, is_bottom: i >= 2 }
        <circle
          class="corner"
          class.rising={corner.is_right != corner.is_bottom}
          cx={units(corner_of(area, corner).x)}
          cy={units(corner_of(area, corner).y)}
          r="5"
          on.pointerdown={on.touch(:corner(index, corner))}
        />
      }
    }
  }
}

view Drawing(plan: Layout) {
  live shell = plan.shell()

  <Backdrop garage={@shell}/>
  <Grid/>
  <Structure garage={@shell}/>

  // Unlike in the game, the paint is over the walls, so that it can't be lost behind one.
  if paint_for(plan) is some(paint) { <BayPaint bay={paint}/> }
  <g
    class="bay-center"
    transform="translate({plan.bay.x * units_per_meter} {plan.bay.y * units_per_meter})"
  >
    if plan.shape is none {
      <circle r="22"/>
      <path d="M -9 0 H 9 M 0 -9 V 9"/>
      <text y="38">"BAY"</text>
    }
  </g>
  for i, gate in plan.ways() key i {
    <GateMouth gate={gate} pose={plan.ship().pose} is_hinted={false}/>
  }
  <g class="arrival" transform={placement(plan.ship())}><Saucer/></g>
  <Rulers/>
}

view Grid() {
  <g class="grid">
    for x in 1..width {
      <path class.major={x % 10 == 0} d="M {x * units_per_meter} 0 V 500"/>
    }
    for y in 1..height {
      <path class.major={y % 10 == 0} d="M 0 {y * units_per_meter} H 800"/>
    }
  </g>
}

// The outer walls are numbered in meters.
view Rulers() {
  <g class="rulers">
    for x in 10..width by 10 { <text x={x * units_per_meter} y="10">"{x}"</text> }
    for y in 10..height by 10 { <text x="10" y={y * units_per_meter}>"{y}"</text> }
  </g>
}
