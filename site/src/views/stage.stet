// The whole garage, with the ship in it.
import ../game
import ../pause
import ../rules/bay { Bay }
import ../rules/gate { Gate }
import ../rules/pose { Bulk, Pose }
import ./drawing { units }
import ./flyer { Flyer }
import ./gates { GateMouth }
import ./key_tags { KeyTags }
import ./paint { BayPaint }
import ./scenery { Backdrop, Structure }

pub view Stage() {
  live bay = game.level.bay
  live ship = game.visit.flight.ship
  live pose = @ship.pose
  live doorway = game.level.garage.doorway(@ship)

  // The camera closes in for the last few meters.
  live is_lining_up = @pose == @bay.pose and game.visit.is_over_bay()
  live zoom = if @is_lining_up { close_up(@pose.bulk) } else { 1.0 }
  live pan = framing(@bay, @zoom)

  <svg
    class="stage"
    class.inside={@bay.holds(@ship)}
    class.paused={pause.is_on}
    viewBox="0 0 800 500"
    role="img"
    aria-label="The garage"
  >
    <g
      class="camera"
      key={game.number}
      style.transform="translate({@pan.0}px, {@pan.1}px) scale({@zoom})"
    >
      <Backdrop garage={game.level.garage}/>
      <BayPaint bay={@bay}/>
      <Structure garage={game.level.garage}/>
      for i, gate in game.level.garage.gates key i {
        <GateMouth
          gate={gate}
          pose={pose_at(gate, @doorway, @pose)}
          is_hinted={game.hint == some(:take_gate(gate))}
        />
      }
      <Flyer garage={game.level.garage} ship={@ship} controls={game.controls}/>
      if @doorway is none and not game.visit.is_parked() { <KeyTags ship={@ship} zoom={@zoom}/> }
    </g>
  </svg>
}

// The part of the ship that's in a gate's far mouth already has its new pose.
fn pose_at(gate: Gate, doorway: Gate?, pose: Pose) -> Pose {
  if doorway is some(open) and open.exit == gate.entry {
    pose.after(open.change) else pose
  } else {
    pose
  }
}

table close_up(bulk: Bulk) -> F64 {
  :small  => 3.6
  :medium => 2.4
  :large  => 1.5
}

// Puts the bay as near the middle as it can be, without showing anything beyond the garage.
fn framing(bay: Bay, zoom: F64) -> (F64, F64) {
  center = bay.model().center()
  x = (400.0 - units(center.x) * zoom).clamp(800.0 - 800.0 * zoom, 0.0)
  y = (250.0 - units(center.y) * zoom).clamp(500.0 - 500.0 * zoom, 0.0)
  (x, y)
}
