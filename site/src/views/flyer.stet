// The ship in flight. Partway through a gate it's drawn twice, with each copy cut off at its mouth.
import ../rules/garage { Garage }

import ../rules/plane { Rect, meter }
import ../rules/ship { Ship, bumpers }
import ../rules/thrusters { Controls }
import ./drawing { Box, placement }
import ./saucer { Saucer }

pub view Flyer(garage: Garage, ship: Ship, controls: Controls) {
  live doorway = garage.doorway(ship)

  if @doorway is some(gate) and gate.carry(ship) is some(beyond) {
    <clipPath id="this-side"><Box area={gate.entry.front_of(surroundings(ship))}/></clipPath>
    <clipPath id="far-side"><Box area={gate.exit.front_of(surroundings(beyond))}/></clipPath>
    <g clip-path="url(#far-side)">
      <g class="emerging" transform={placement(beyond)}><Saucer controls={controls}/></g>
    </g>
  }
  <g clip-path={if @doorway is not none { "url(#this-side)" } else { "none" }}>
    <g class="ship" transform={placement(ship)}>
      <path
        class="bumpers"
        class.near={not garage.is_open(ship.bounds().widened(meter))}
        d={brackets}
      />
      <Saucer controls={controls}/>
    </g>
  </g>
}

// This leaves room for the flames.
fn surroundings(ship: Ship) -> Rect { ship.cover(bumpers.widened(12_000)) }

// The bumpers' corners show near a wall, since it's they that will touch it.
const brackets = "M -16 -7 V -11 H -12 M 12 -11 H 16 V -7 M 16 7 V 11 H 12 M -12 11 H -16 V 7"
