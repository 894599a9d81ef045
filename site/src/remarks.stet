// What the attendant has to say about a visit.

import ./rules/level { Hint }
import ./rules/pose { Change, Pose }
import ./rules/survey { HomeStretch }
import ./rules/ticket
import ./rules/visit { Tow, Visit }
import ./words { capital, change_name }

// It's none until something has happened.
pub fn on(visit: Visit, home_stretch: HomeStretch) -> Text? {
  ship = visit.flight.ship
  if visit.is_parked() { return "That's parked. Welcome to Earth. Two hours maximum." }
  if visit.settled_ticks > 0 { return "Hold it there…" }
  if visit.bay.holds(ship) { return "You're in. Now thrusters off, and come to a stop." }
  if visit.is_over_bay() { return objection(ship.pose, visit.bay.pose) }
  latest = try visit.flight.gates_taken.last()
  if ship.pose == visit.bay.pose {
    if home_stretch.has(ship) { return "That's the very shape on my form. Now find the bay." }
    return "That's the very shape on my form, but you'll need more gates to get to the bay."
  }

  if ticket.lines(visit.flight.gates_taken).last() is some(line) and line.is_undone {
    return "Back through {capital(latest.letter)}, and it's as if it never happened."
  }

  on_change(latest.change, ship.pose)
}

pub fn on_hint(hint: Hint) -> Text {
  match hint {
    :take_gate(gate) =>
      "Try gate {capital(gate.letter)}, marked “{change_name(gate.change)}”. I've circled it."
    :go_to_bay => "No more gates. Just fly to the bay."
  }
}

pub fn on_tow(tow: Tow) -> Text {
  match tow {
    :took_back(gate) =>
      "Towed back through {capital(gate.letter)}. No charge, but it goes on your ticket."
    :no_gate => "No tow. There's no gate on your ticket to take back."
    :already_parked => "No tow. You're parked, and I don't tow from a proper bay."
  }
}

fn objection(ship: Pose, bay: Pose) -> Str {
  if ship.bulk.step > bay.bulk.step {
    return "You're too big for this bay. I can see that from here."
  }

  if ship.bulk.step < bay.bulk.step {
    return "Too small. Your fin and your dome each have a slot to reach."
  }

  if ship.is_mirrored != bay.is_mirrored { return "Right size, but your fin is on the wrong side." }
  if ship.roof != bay.roof { return "So close. You're the wrong way up." }
  "Ease it inside the line. Hold the brake as you steer, and you'll creep."
}

fn on_change(change: Change, pose: Pose) -> Str {
  match change {
    :mirror | :flip if not pose.is_mirrored => "Two mirrors, and your fin is back as it was built."
    :mirror if pose.roof.is_sideways() => "Mirrored, controls and all. Your ↑ and ↓ have swapped."
    :mirror => "Mirrored, controls and all. Your left is now your right."
    :flip => "Flipped, controls and all. That's a mirror too, only lying down."
    :turn_right | :turn_left => "A quarter turn. Your thrusters have turned with you."
    :grow => "Twice the size. You won't fit everywhere now."
    :shrink => "Half the size. It's the same fee."
  }
}
