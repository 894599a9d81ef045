// The names that the page gives to things.
import ./rules/gate { Letter }
import ./rules/pose { Change }

pub fn capital(letter: Letter) -> Text { letter.name.upper_ascii() }

pub table change_name(change: Change) -> Str {
  :mirror     => "mirror"
  :flip       => "flip"
  :turn_right => "turn right"
  :turn_left  => "turn left"
  :grow       => "grow"
  :shrink     => "shrink"
}
