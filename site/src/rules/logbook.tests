import random
import ../helpers/layouts { at, two_rooms, wall_at }
import ../helpers/random_layouts { random_layout }
import ./editing { Edit }
import ./plane { Point }
import ./pose { Pose }

fn parked(layout: Layout) -> Logbook {
  var book = Logbook {}
  book.record(Design { title: "First", layout }, [:direct])
  book
}

test "a garage keeps its stamps whatever its title, and the order of its walls" (seed: u32) {
  layout = random_layout(seed)
  var book = parked(layout), shuffled = copy layout, rng = random.new(seed)
  rng.shuffle(edit shuffled.obstacles)
  book.record(Design { title: "Second", layout: shuffled }, [:centered])
  expect book.entries.values() == [Entry { title: "Second", stamps: [:direct, :centered] }]
  expect json.try_decode<Logbook>(json.encode(book)) == some(book)
}

test "any other change makes a garage that has no stamps" {
  layout = two_rooms(Pose { is_mirrored: true })
  change = each<Edit>(
    :add(wall_at(38, 2, 42, 48)),
    :add_gate,
    :remove(:mouth(:b)),
    :set_edge(0, :down, 47),
    :nudge(:entrance, Point { x: 1 }),
    :place(:bay, at(61, 25)),
    :nudge(:twin(:a), Point { y: 1 }),
    :set_change(:a, :flip),
    :set_facing(:a, :up),
    :set_width(:a, 10),
    :set_arrival(:small),
    :choose(Pose { bulk: :large }),
  )
  expect parked(layout).entry_for(layout) is not none
  expect parked(layout).entry_for(change.applied_to(layout)) is none
}
