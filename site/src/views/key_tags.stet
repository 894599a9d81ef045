// Once a gate has moved the controls, a tag on each side of the ship shows which key goes that way.
import ../rules/plane { Direction }
import ../rules/ship { Ship }
import ./drawing { degrees, units }

// The tags stay the same size on the screen, whatever the camera's `zoom`.
pub view KeyTags(ship: Ship, zoom: F64) {
  for pressed in Direction.all {
    way = ship.pose.redirect(pressed)
    if way == pressed { continue }
    bounds = ship.bounds()
    length = if way.is_sideways() { bounds.width() } else { bounds.height() }
    edge = ship.center().plus(way.by(length / 2))
    <g
      class="key-tag key-{pressed.name} goes-{way.name}"
      transform="translate({units(edge.x)} {units(edge.y)}) rotate({degrees(way)}) scale({1.0 / zoom})"
    >
      <path
        class="pointer"
        d="M -7 -11 H 7 Q 9 -11 9 -13 V -27 L 0 -35 L -9 -27 V -13 Q -9 -11 -7 -11 Z"
      />
      <g transform="translate(0 -20) rotate({degrees(pressed) - degrees(way)})">
        <rect class="cap" x="-7" y="-7" width="14" height="14" rx="3"/>
        <path class="arrow" d="M 0 4 V -4 M -3.2 -1 L 0 -4.2 L 3.2 -1"/>
      </g>
    </g>
  }
}
