// What the attendant says, and when. `Attendant.remark` has the order of precedence, and
// `Attendant.notice` has how long a remark on a link or a tow lasts.
import ./rules/hint { Hint }
import ./rules/home_stretch { HomeStretch }
import ./rules/pose { Change, Pose }
import ./rules/ticket
import ./rules/visit { Tow, Visit }
import ./words { capital, change_name }

// What the attendant can see. `memo` is the garage's own greeting.
pub data Scene {
  visit: read Visit,
  home_stretch: read HomeStretch,
  memo: Str,
  hint: Hint? = none,
  is_valet_flying: Bool = false,
  had_valet: Bool = false,
}

// What the attendant remembers: why a link didn't open, and what came of asking for a tow.
pub type Attendant { link_trouble: Text? = none, tow: TowRequest? = none }

pub fn Attendant.new() -> Attendant { Attendant {} }

// The first of these that applies is what's said.
pub fn Attendant.remark(self, scene: Scene) -> Text {
  visit = scene.visit
  if @tow is some(request) { return on_tow(request.outcome) }
  if scene.hint is some(hint) and not visit.bay.holds(visit.flight.ship) { return on_hint(hint) }
  if scene.is_valet_flying {
    return "Watch closely. Touch any control, and it's yours again."
  }

  match docking_of(visit) {
    :parked if scene.had_valet =>
      "That's how it's done. No stamps with the valet, though. Restart, and try it yourself."
    :parked => "That's parked. Welcome to Earth. Two hours maximum."
    :in_bay if visit.settled_ticks > 0 => "Hold it there…"
    :in_bay => "You're in. Now thrusters off, and come to a stop."
    :over_bay => objection(visit.flight.ship.pose, visit.bay.pose)
    :away => on_latest_gate(visit, scene.home_stretch) else @link_trouble else scene.memo
  }
}

pub type Event = new_garage | bad_link(Text) | restart | hint | tow(Tow) | tick

// `visit` is as the event has left it.
pub fn Attendant.notice(edit self, event: Event, visit: Visit) {
  match event {
    :bad_link(sentence) => @link_trouble = sentence
    :new_garage => @link_trouble = none
    :tow(outcome) => @tow = TowRequest { outcome, at: milestone_of(visit) }
    :restart | :hint => @tow = none
    :tick => if @tow is some(request) and request.at != milestone_of(visit) { @tow = none }
  }
}

data TowRequest { outcome: Tow, at: Milestone }

// How far a visit has got. Whenever this changes, the attendant has something newer to say.
data Milestone { gates_taken: Int, docking: Docking }

fn milestone_of(visit: Visit) -> Milestone {
  Milestone { gates_taken: visit.flight.gates_taken.size, docking: docking_of(visit) }
}

type Docking = away | over_bay | in_bay | parked

fn docking_of(visit: Visit) -> Docking {
  if visit.is_parked() { return :parked }
  if visit.bay.holds(visit.flight.ship) { return :in_bay }
  if visit.is_over_bay() { :over_bay } else { :away }
}

fn on_tow(tow: Tow) -> Text {
  match tow {
    :took_back(gate) =>
      "Towed back through {capital(gate.letter)}. No charge, but it goes on your ticket."
    :no_gate => "No tow. There's no gate on your ticket to take back."
    :already_parked => "No tow. You're parked, and I don't tow from a proper bay."
  }
}

fn on_hint(hint: Hint) -> Text {
  match hint {
    :take_gate(gate) =>
      "Try gate {capital(gate.letter)}, marked “{change_name(gate.change)}”. I've circled it."
    :go_to_bay => "No more gates. Just fly to the bay."
  }
}

fn objection(ship: Pose, bay: Pose) -> Str {
  if ship.bulk.step > bay.bulk.step {
    return "You're too big for this bay. I can see that from here."
  }

  if ship.bulk.step < bay.bulk.step {
    return "Too small. Your fin and your dome each have a slot to reach."
  }

  if ship.is_mirrored != bay.is_mirrored { return "Right size, but your fin is on the wrong side." }
  if ship.roof != bay.roof { return "So close. You're the wrong way up." }
  "Ease it inside the line. Hold the brake as you steer, and you'll creep."
}

// It's none until a gate has been taken.
fn on_latest_gate(visit: Visit, home_stretch: HomeStretch) -> Text? {
  ship = visit.flight.ship
  latest = try visit.flight.gates_taken.last()
  if ship.pose == visit.bay.pose {
    if home_stretch.has(ship) { return "That's the very shape on my form. Now find the bay." }
    return "That's the very shape on my form, but you'll need more gates to get to the bay."
  }

  if ticket.lines(visit.flight.gates_taken).last() is some(line) and line.is_undone {
    return "Back through {capital(latest.letter)}, and it's as if it never happened."
  }

  on_change(latest.change, ship.pose)
}

fn on_change(change: Change, pose: Pose) -> Str {
  match change {
    :mirror | :flip if not pose.is_mirrored => "Two mirrors, and your fin is back as it was built."
    :mirror if pose.roof.is_sideways() => "Mirrored, controls and all. Your ↑ and ↓ have swapped."
    :mirror => "Mirrored, controls and all. Your left is now your right."
    :flip => "Flipped, controls and all. That's a mirror too, only lying down."
    :turn_right | :turn_left => "A quarter turn. Your thrusters have turned with you."
    :grow => "Twice the size. You won't fit everywhere now."
    :shrink => "Half the size. It's the same fee."
  }
}
