// Decides whether a design can be played. Nothing else makes a level of one.
import ./bay { Bay }
import ./fault { Fault }
import ./garage { Garage }
import ./layout { Design, Layout }
import ./level { Level }
import ./link
import ./survey
import ./thrusters { ticks_per_second }
import ./title

const memo = "This one isn't on the city's plans. It passed inspection, though. I checked twice."

// `offers` has a bay for each shape that can be chosen. It's none until the mouths and the entrance
// are in order.
pub data Report { faults: List<Fault>, offers: List<Bay>? }

pub fn report_on(layout: Layout) -> Report {
  claim if result.offers is some(bays) {
    every bay in bays {
      bay.arrival == layout.ship().pose and bay.center == layout.bay and not bay.route.is_empty()
    }
  }

  var faults = fault.in_structure(layout)
  offers = if faults.is_empty() {
    some(survey.bays(Garage(layout.blocks(), layout.gates()), layout.ship(), layout.bay))
  } else {
    none
  }

  if layout.shape is none {
    faults.push(:no_shape)
  } else if offers is some(bays) and not bays.any(bay => layout.shape == some(bay.pose)) {
    faults.push(:shape_not_offered)
  }

  Report { faults, offers }
}

// `fragment` is what follows the `#` of its link.
pub type Approved {
  pub readonly design: Design,
  pub readonly level: Level,
  pub readonly fragment: Text,
}

// The valet flies it once, out of sight, so a slip in the survey can't let a bad garage through.
pub fn approve(design: Design) -> Approved {
  // What's played is what was laid out, with the shape that was chosen, and it needs a gate.
  claim if succeeds {
    result.design == design
      and result.level.garage.blocks == design.layout.blocks()
      and result.level.garage.gates.size == 2 * design.layout.pairs.size
      and (every gate in design.layout.gates() { result.level.garage.gates.has(gate) })
      and result.level.entrance == design.layout.entrance
      and result.level.bay.arrival == design.layout.ship().pose
      and result.level.bay.center == design.layout.bay
      and design.layout.shape == some(result.level.bay.pose)
      and not result.level.bay.route.is_empty()
  }

  // These two are checked on every call.
  claim if succeeds { passes_test_flight(result.level) }
  claim if succeeds { link.design_in(result.fragment) == some(design) }

  if not title.fits(design.title) { fail Fault.long_title }
  layout = design.layout
  report = report_on(layout)
  if report.faults.first() is some(first) { fail first }
  bay = report.offers?.first_where(it => layout.shape == some(it.pose)) else panic("it's on offer")
  level = Level {
    title: design.name(),
    memo,
    garage: Garage(layout.blocks(), layout.gates()),
    entrance: layout.entrance,
    bay,
    guide: :survey,
  }

  if not passes_test_flight(level) { fail Fault.valet_failed }
  Approved { design, level, fragment: link.fragment_for(design) }
}

fn passes_test_flight(level: Level) -> Bool {
  var valet = level.valet() else return false
  var visit = level.begin()
  for _ in 0..valet.time_allowed() * ticks_per_second {
    if visit.is_parked() { break }
    visit.tick(valet.steer(visit.flight))
  }

  visit.is_parked() and visit.flight.scrapes == 0 and visit.flight.gates_taken == level.bay.route
}
