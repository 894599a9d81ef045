// The whole garage, with the ship in it.
import ../game
import ./drawing { placement }
import ./gates { GateMouth }
import ./paint { BayPaint }
import ./saucer { Saucer }
import ./scenery { Backdrop, Structure }

pub view Stage() {
  live ship = game.visit.flight.ship
  live pose = @ship.pose

  <svg class="stage" viewBox="0 0 800 500" role="img" aria-label="The garage">
    <Backdrop garage={game.level.garage}/>
    <BayPaint bay={game.level.bay}/>
    <Structure garage={game.level.garage}/>
    for i, gate in game.level.garage.gates key i { <GateMouth gate={gate} pose={@pose}/> }
    <g class="ship" transform={placement(@ship)}><Saucer/></g>
  </svg>
}
