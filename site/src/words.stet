// The names that the page gives to things.
import ./rules/gate { Letter }
import ./rules/pose { Change, Pose }
import ./rules/ship { Ship }
import ./rules/ticket { Stamp, centimeters, speed_in_tenths }

pub fn capital(letter: Letter) -> Text { letter.name.upper_ascii() }

pub table change_name(change: Change) -> Str {
  :mirror     => "mirror"
  :flip       => "flip"
  :turn_right => "turn right"
  :turn_left  => "turn left"
  :grow       => "grow"
  :shrink     => "shrink"
}

pub fn in_meters(length: Int) -> Text {
  count = centimeters(length)
  sign = if count < 0 { "−" } else { "" }
  "{sign}{count.abs() / 100}.{(count.abs() % 100).zero_pad(2)} m"
}

pub fn speed_of(ship: Ship) -> Text {
  tenths = speed_in_tenths(ship)
  "{tenths / 10}.{tenths % 10} m/s"
}

pub fn fin_side(pose: Pose) -> Str {
  if pose.is_mirrored { "mirrored" } else { "as built" }
}

pub table stamp_name(stamp: Stamp) -> Str {
  :direct   => "No detours"
  :spotless => "No scrapes"
  :centered => "Well centered"
}
