// What the workshop calls things, and what it says about them.
import ./rules/editing { Piece, Refusal, mouth_of, place_of }
import ./rules/fault { Fault }
import ./rules/garage { floor_bottom, floor_left, floor_right, floor_top }
import ./rules/layout { Layout, most_obstacles }
import ./rules/plane { Point }
import ./rules/pose { Pose }
import ./rules/title { most_characters }
import ./words { capital, fin_side }

pub fn piece_name(plan: Layout, piece: Piece) -> Text {
  match piece {
    :obstacle(index) if plan.obstacles[index].material == :concrete => "Wall {index + 1}"
    :obstacle(index) => "Cars {index + 1}"
    :mouth(letter) => "Gate {capital(letter)}'s first mouth"
    :twin(letter) => "Gate {capital(letter)}'s twin"
    :entrance => "Entrance"
    :bay => "Bay"
  }
}

pub fn coordinates(at: Point) -> Text { "({at.x}, {at.y})" }

pub fn whereabouts(plan: Layout, piece: Piece) -> Text {
  start = "{piece_name(plan, piece)}: {coordinates(place_of(plan, piece))}"
  :obstacle(index) = piece else return start
  "{start} to {coordinates(Point { x: plan.obstacles[index].right, y: plan.obstacles[index].bottom })}"
}

const whole_floor = "from ({floor_left}, {floor_top}) to ({floor_right}, {floor_bottom})"

pub const not_a_place = "Places are in whole meters, {whole_floor}."
pub const long_title = "A title can have up to {most_characters} characters."

pub fn on_refusal(refusal: Refusal) -> Text {
  match refusal {
    :too_many_obstacles => "A garage can have up to {most_obstacles} walls and rows of cars."
    :too_many_gates => "A garage can have up to five gates."
    :off_the_floor => "That wouldn't be on the floor, which runs {whole_floor}."
    :permanent => "The entrance and the bay can be moved, but not removed."
    :bad_width => "Both of a gate's mouths have to be an even width, from 4 to 16 m."
  }
}

pub fn shape_name(shape: Pose) -> Text {
  "{shape.bulk.name}, {fin_side(shape)}, dome {shape.roof.name}"
}

pub fn on_fault(plan: Layout, fault: Fault) -> Text {
  match fault {
    :unbacked(gate) =>
      "{piece_name(plan, mouth_of(gate))} needs a meter of concrete behind its whole width."
    :obstructed(gate) =>
      "{piece_name(plan, mouth_of(gate))} has a wall or a car less than 3 m in front of it."
    :crowded(a, b) => "{piece_name(plan, mouth_of(a))} is so near {piece_name(plan, mouth_of(b))} that a ship could be partway into both."
    :cramped_entrance => "The ship has no room at the entrance."
    :no_shape => "No shape is chosen for the bay."
    :shape_not_offered => "The shape that's chosen for the bay is no longer on offer."
    :long_title => long_title
    :valet_failed => "The valet couldn't park in this bay without a scrape."
  }
}

pub const damaged_link = "That link is cut short or damaged, so here's your usual garage."

pub fn on_failed_link(plan: Layout, fault: Fault) -> Text {
  "That link's garage fails inspection, so here's your usual one. {on_fault(plan, fault)}"
}
