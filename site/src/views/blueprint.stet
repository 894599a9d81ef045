// The picture of the draft.
import ../draft
import ../rules/bay { Bay }
import ../rules/garage { height, width }
import ../rules/layout { Layout }
import ./drawing { placement, units_per_meter }
import ./gates { GateMouth }
import ./paint { BayPaint }
import ./saucer { Saucer }
import ./scenery { Backdrop, Structure }

pub view Blueprint() {
  <svg id="blueprint" class="blueprint" viewBox="0 0 800 500" role="img" aria-label="Your garage">
    <Drawing plan={draft.plan}/>
  </svg>
}

view Drawing(plan: Layout) {
  live shell = plan.shell()

  <Backdrop garage={@shell}/>
  <Grid/>
  <Structure garage={@shell}/>
  <Rulers/>

  // Unlike in the game, the paint is over the walls, so that it can't be lost behind one.
  if plan.shape is some(shape) and Bay.along(shape, [], plan.bay) is some(painted) {
    <BayPaint bay={painted}/>
  }
  <g
    class="bay-center"
    transform="translate({plan.bay.x * units_per_meter} {plan.bay.y * units_per_meter})"
  >
    if plan.shape is none {
      <circle r="22"/>
      <path d="M -9 0 H 9 M 0 -9 V 9"/>
      <text y="38">"BAY"</text>
    }
  </g>
  for i, gate in plan.ways() key i {
    <GateMouth gate={gate} pose={plan.ship().pose} is_hinted={false}/>
  }
  <g class="arrival" transform={placement(plan.ship())}><Saucer/></g>
}

view Grid() {
  <g class="grid">
    for x in 1..width {
      <path class.major={x % 10 == 0} d="M {x * units_per_meter} 0 V 500"/>
    }
    for y in 1..height {
      <path class.major={y % 10 == 0} d="M 0 {y * units_per_meter} H 800"/>
    }
  </g>
}

// The outer walls are numbered in meters.
view Rulers() {
  <g class="rulers">
    for x in 10..width by 10 { <text x={x * units_per_meter} y="10">"{x}"</text> }
    for y in 10..height by 10 { <text x="10" y={y * units_per_meter}>"{y}"</text> }
  </g>
}
