// The parking ticket.
import icons { Icon }
import ../game
import ../rules/bay { Bay }
import ../rules/gate { Gate }
import ../rules/plane { Direction }
import ../rules/pose { Pose }
import ../rules/ship { Ship }
import ../rules/ticket { Stamp }
import ../words { capital, change_name, fin_side, in_meters, speed_of, stamp_name }
import ./drawing { placement, units }
import ./gates { ChangeIcon }
import ./paint { BayPaint }
import ./saucer { Saucer }

pub view Ticket() {
  live flight = game.visit.flight
  live bay = game.level.bay

  <aside class="ticket" aria-label="Parking ticket">
    <hgroup>
      <p>"Municipal Garage 51"</p>
      <h2>{game.level.title}</h2>
    </hgroup>
    <Comparison ship={@flight.ship.pose} bay={@bay.pose}/>
    <Clearances bay={@bay} ship={@flight.ship} is_there={game.visit.is_over_bay()}/>
    <GatesTaken gates={@flight.gates_taken} needed={@bay.route.size}/>
    <footer>
      <dl>
        <div><dt>"Speed"</dt><dd class="speed">{speed_of(@flight.ship)}</dd></div>
        <div><dt>"Scrapes"</dt><dd class="scrapes">"{@flight.scrapes}"</dd></div>
      </dl>
      <ul class="stamps" aria-label="Stamps">
        for stamp in Stamp.all {
          is_earned = game.stamps.has(stamp)
          <li class.earned={is_earned}>
            {stamp_name(stamp)}
            if is_earned { <span class="sr-only">"(earned)"</span> }
          </li>
        }
      </ul>
    </footer>
  </aside>
}

view Comparison(ship: Pose, bay: Pose) {
  <table class="comparison">
    <thead>
      <tr><td></td><th scope="col">"Ship"</th><th scope="col">"Bay"</th><td></td></tr>
    </thead>
    <tbody>
      <Feature name="Size" ship={ship.bulk.name} bay={bay.bulk.name}/>
      <Feature name="Fin" ship={fin_side(ship)} bay={fin_side(bay)}/>
      <Feature name="Dome" ship={ship.roof.name} bay={bay.roof.name}/>
    </tbody>
  </table>
}

view Feature(name: Str, ship: Str, bay: Str) {
  <tr class.wrong={ship != bay}>
    <th scope="row">{name}</th>
    <td class="ours">{ship}</td>
    <td class="wanted">{bay}</td>
    <td class="mark">
      if ship == bay {
        <Icon name={icons.check} aria-label="matches"/>
      } else {
        <Icon name={icons.x} aria-label="differs"/>
      }
    </td>
  </tr>
}

// Until the ship reaches the bay, this tries its present shape in the middle of it.
view Clearances(bay: Bay, ship: Ship, is_there: Bool) {
  live shown = if is_there { ship } else { Ship.resting(ship.pose, bay.center) }
  live clearance = bay.clearance(@shown)

  <section>
    <h3>
      "Clearance"
      <small class="measured">
        if is_there { "right now" } else { "if centered" }
      </small>
    </h3>
    <div class="diagram">
      <svg viewBox={frame(bay, ship.pose)} role="img" aria-label="The ship against its bay">
        <BayPaint bay={bay}/>
        <g
          class="tried"
          class.oversized={ship.pose.bulk.step > bay.pose.bulk.step}
          transform={placement(@shown)}
        >
          <Saucer/>
        </g>
      </svg>
      <Side side={:up} name="Above" length={@clearance.top}/>
      <Side side={:left} name="Left" length={@clearance.left}/>
      <Side side={:right} name="Right" length={@clearance.right}/>
      <Side side={:down} name="Below" length={@clearance.bottom}/>
    </div>
    // The figures go by the outermost edges, so a ship of the wrong shape can seem to have room.
    <p class="verdict" class.wrong={not bay.holds(@shown)}>
      if bay.holds(@shown) {
        "It fits"
      } else if ship.pose == bay.pose {
        "Over the line"
      } else {
        "Wrong shape for this bay"
      }
    </p>
  </section>
}

// A view box round the bay, with room for the ship too if that's the larger.
fn frame(bay: Bay, pose: Pose) -> Text {
  bounds = Ship.resting(pose, bay.center).bounds()
  width = 1.1 * units(max(bay.bounds().width(), bounds.width()))
  height = 1.1 * units(max(bay.bounds().height(), bounds.height()))
  center = bay.model().center()
  "{units(center.x) - width / 2.0} {units(center.y) - height / 2.0} {width} {height}"
}

view Side(side: Direction, name: Str, length: Int) {
  <p class="gap {side.name}" class.wrong={length < 0}>
    <small>{name}</small>
    <b>{in_meters(length)}</b>
  </p>
}

view GatesTaken(gates: [Gate], needed: Int) {
  <section class="log">
    <h3>"Gates taken" <small class="tally">"{gates.size}, par {needed}"</small></h3>
    if gates.is_empty() {
      <p class="none-yet">"None yet"</p>
    } else {
      <div class="roll">
        <ol>
          for i, line in ticket.lines(gates) key i {
            <li class="gate-{line.gate.letter.name}" class.undone={line.is_undone}>
              <b>{capital(line.gate.letter)}</b>
              <span class="what">{change_name(line.gate.change)}</span>
              if line.is_undone { <small>"undone"</small> }
              <ChangeIcon change={line.gate.change}/>
            </li>
          }
        </ol>
      </div>
    }
  </section>
}
