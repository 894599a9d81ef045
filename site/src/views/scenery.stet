// The parts of a garage that never move: its concrete, its lamps and everyone else's cars.
import ../rules/garage { Garage, car_length, floor_top, height, width }
import ../rules/plane { Point, Rect, meter }
import ./drawing { Box, units, units_per_meter }

pub view Backdrop(garage: Garage) {
  <defs>
    <pattern id="panels" width="100" height="50" patternUnits="userSpaceOnUse">
      <rect class="back-wall" width="100" height="50"/>
      <path class="seam" d="M 0 0 H 100 M 0 25 H 100 M 0 0 V 25 M 50 25 V 50"/>
    </pattern>
    <linearGradient id="lamplight" x2="0" y2="1">
      <stop offset="0" stop-color="#ffe9b8" stop-opacity="0.17"/>
      <stop offset="1" stop-color="#ffe9b8" stop-opacity="0"/>
    </linearGradient>
  </defs>
  <rect width="800" height="500" fill="url(#panels)"/>
  for i, lamp in lamps(garage) key i {
    <g transform="translate({lamp.x * units_per_meter} {lamp.y * units_per_meter})">
      <path fill="url(#lamplight)" d="M -11 2 H 11 L 52 120 H -52 Z"/>
      <rect class="lamp" x="-11" y="-2" width="22" height="4.5" rx="2"/>
    </g>
  }
}

// Lamps hang at regular places under the ceilings, wherever there's room and no gate.
fn lamps(garage: Garage) -> List<Point> {
  var found = List<Point>()
  for x in 10..width by 15 {
    for y in floor_top..height - 6 {
      at = Point { x, y }
      if is_ceiling(garage, at) and not is_by_a_mouth(garage, at) { found.push(at) }
    }
  }

  found
}

fn is_ceiling(garage: Garage, at: Point) -> Bool {
  garage.is_open(Rect.from_meters(at.x - 3, at.y, at.x + 3, at.y + 8))
    and not garage.is_open(Rect.from_meters(at.x - 2, at.y - 1, at.x - 1, at.y))
    and not garage.is_open(Rect.from_meters(at.x + 1, at.y - 1, at.x + 2, at.y))
}

fn is_by_a_mouth(garage: Garage, at: Point) -> Bool {
  garage.gates.any(gate => {
    gate.entry.at.y == at.y and (gate.entry.at.x - at.x).abs() < gate.entry.width / 2 + 3
  })
}

const outer_walls = "M -9 -9 H 809 V 509 H -9 Z M 20 20 V 480 H 780 V 20 Z"

pub view Structure(garage: Garage) {
  live walls = garage.blocks.filter(block => block.material == :concrete)

  <defs>
    <pattern id="concrete" width="37" height="29" patternUnits="userSpaceOnUse">
      <rect class="cement" width="37" height="29"/>
      <path
        class="grit"
        d="M 5 6 h 1 M 21 3 h 0.2 M 30 13 h 1 M 13 17 h 0.2 M 24 24 h 1 M 3 25 h 0.2"
      />
    </pattern>
  </defs>
  for i, block in garage.blocks key i {
    if block.material == :parked_cars { <CarRow area={block.area}/> }
  }

  // Every edge is drawn before any filling, which hides the joints between walls.
  <g class="edges">
    <path d={outer_walls}/>
    for i, wall in @walls key i { <Box area={wall.area}/> }
  </g>
  <g class="walls" fill="url(#concrete)" stroke="url(#concrete)">
    <path d={outer_walls}/>
    for i, wall in @walls key i { <Box area={wall.area}/> }
  </g>
}

table Model | body: Literal | windows: Literal {
  sedan     | "M 2 -4 V -9 Q 2 -11 5 -11 L 11 -12 L 17 -19 H 30 L 37 -12 L 46 -10 Q 48 -9 48 -7 V -4 Z" | "M 14 -12 L 18 -17 H 23 V -12 Z M 25 -12 V -17 H 29 L 34 -12 Z"
  wagon     | "M 2 -4 V -11 L 5 -19 H 30 L 37 -12 L 46 -10 Q 48 -9 48 -7 V -4 Z" | "M 5 -12 L 7 -17 H 13 V -12 Z M 15 -12 V -17 H 23 V -12 Z M 25 -12 V -17 H 29 L 34 -12 Z"
  van       | "M 2 -4 V -18 Q 2 -20 4 -20 H 38 L 44 -12 L 48 -10 V -4 Z" | "M 31 -12 V -18 H 37 L 41 -12 Z"
  beetle    | "M 5 -4 Q 4 -11 10 -12 Q 14 -20 23 -20 Q 31 -20 35 -12 Q 45 -12 45 -4 Z" | "M 14 -12 Q 16 -17 22 -18 V -12 Z M 24 -12 V -18 Q 29 -17 32 -12 Z"
}

view CarRow(area: Rect) {
  for left in area.left..area.right by car_length * meter {
    // Any jumble will do, so long as a car looks the same each time.
    look = (left / meter * 37 + area.bottom / meter * 11) % 101
    model = Model.all[look % Model.all.size]
    facing = if look % 3 == 0 { "translate(50 0) scale(-1 1)" } else { "" }
    <g transform="translate({units(left)} {units(area.bottom)}) {facing}">
      <path d={model.body} fill="hsl({look * 47 % 360} 24% 50%)"/>
      <path class="glass" d={model.windows}/>
      <circle class="wheel" cx="13" cy="-4" r="2.8"/>
      <circle class="wheel" cx="37" cy="-4" r="2.8"/>
    </g>
  }
}
