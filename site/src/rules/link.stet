// A whole design, written as what follows the `#` of a link.
//
// It's base64 of a byte for each number in the layout, then the title, and then a checksum. Links
// that people have shared have to go on working, so a new format needs a new `version`.
import codec
import crc
import leb128
import ./garage { Material }
import ./gate { Letter }
import ./layout { Design, Layout, Obstacle, Pair, Place, are_in_order, is_allowed, most_obstacles }
import ./plane { Direction, Point }
import ./pose { Bulk, Change, Pose }
import ./title

const prefix = "garage="
const version = 1
const checksum_size = 4

// That leaves over 250 characters of a link's 2,000 for the site's address.
pub const longest = 1_734

pub fn fragment_for(design: Design) -> Text {
  claim design_in(result) == some(design)

  fragment = written(design)
  if design_in(fragment) != some(design) { panic("the link wouldn't open the same garage") }
  fragment
}

// It's none unless the fragment is just what's written for some design, checksum and all.
pub fn design_in(fragment: Str) -> Design? {
  claim if result is some(design) { written(design) == fragment }

  bytes = try codec.from_base64_exact(try fragment.strip_prefix(prefix), codec.base64_url_safe)
  if bytes.size < checksum_size { return none }
  var reader = Reader { bytes: bytes[..bytes.size - checksum_size] }
  if reader.number() != some(version) { return none }
  design = Design { layout: try reader.layout(), title: try reader.title() }
  if written(design) == fragment { design } else { none }
}

fn written(design: Design) -> Text {
  var bytes = numbers_in(design.layout).map(number => u8(number)) + title.packed(design.title)
  bytes.put_be32(crc.crc32(0, bytes))
  prefix + codec.base64_url(bytes)
}

fn numbers_in(layout: Layout) -> List<Int> {
  var numbers: List<Int> = [version, layout.obstacles.size]
  for it in layout.obstacles {
    numbers.extend([Int(it.material), it.left, it.top, it.right, it.bottom])
  }

  numbers.push(layout.pairs.size)
  for it in layout.pairs {
    numbers.extend([Int(it.letter), Int(it.change), it.first.x, it.first.y])
    numbers.extend([Int(it.facing), it.width, it.twin.x, it.twin.y])
  }

  numbers.extend([
    layout.entrance.x,
    layout.entrance.y,
    Int(layout.arrival),
    layout.bay.x,
    layout.bay.y,
  ])
  match layout.shape {
    some(shape) =>
      numbers.extend([if shape.is_mirrored { 2 } else { 1 }, Int(shape.bulk), Int(shape.roof)])
    none => numbers.push(0)
  }

  numbers
}

type Reader { bytes: [u8], at: Int = 0 }

fn Reader.number(edit self) -> Int? {
  @at += 1
  Int(try @bytes.get(@at - 1))
}

fn Reader.one_of<T: Copy>(edit self, choices: [T]) -> T? { choices.get(try @number()) }

fn Reader.place(edit self) -> Place? { Place.of(Point { x: try @number(), y: try @number() }) }

fn Reader.obstacle(edit self) -> Obstacle? {
  Obstacle.between(
    try @one_of(Material.all),
    try @number(),
    try @number(),
    try @number(),
    try @number(),
  )
}

fn Reader.pair(edit self) -> Pair? {
  (letter, change, first) = (try @one_of(Letter.all), try @one_of(Change.all), try @place())
  (facing, width, twin) = (try @one_of(Direction.all), try @number(), try @place())
  if is_allowed(change, width) { Pair { letter, change, first, facing, width, twin } } else { none }
}

fn Reader.layout(edit self) -> Layout? {
  var obstacles = List<Obstacle>(), pairs = List<Pair>()
  for _ in 0..try @number() { obstacles.push(try @obstacle()) }
  for _ in 0..try @number() { pairs.push(try @pair()) }
  if obstacles.size > most_obstacles or not are_in_order(pairs) { return none }
  (entrance, arrival, bay) = (try @place(), try @one_of(Bulk.all), try @place())
  hand = try @number()
  shape = if hand == 0 {
    none
  } else {
    some(Pose {
      bulk: try @one_of(Bulk.all),
      roof: try @one_of(Direction.all),
      is_mirrored: hand == 2,
    })
  }

  Layout { obstacles, pairs, entrance, arrival, bay, shape }
}

fn Reader.title(edit self) -> Text? {
  var text = ""
  while @at < @bytes.size {
    text.push_char(try Char.of(try u32.of(try leb128.read(@bytes, edit @at))))
  }

  text
}
