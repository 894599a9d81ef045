import random
import ../helpers/layouts { largest, shared_rooms }
import ../helpers/random_layouts { random_layout }
import ./fault { Fault }
import ./inspection { approve }
import ./layout { copy_of }
import ./levels { numbered }

test "a link reads back as the design that it was made from" (seed: u32, text: Text, shape: Pose?) {
  design = Design { title: text, layout: Layout { ..random_layout(seed), shape } }
  expect design_in(written(design)) == some(design)
}

test "a link to a copy of any garage reads back" {
  design = copy_of(numbered(each(0..28)))
  expect design_in(written(design)) == some(design)
}

test "the largest design passes inspection, and has the longest link" {
  expect largest().layout.obstacles.size == 40 and largest().layout.pairs.size == 5
  expect approve(largest()).fragment.size == longest
}

// If this fails, links that people have shared would stop working, or open other garages.
test "a link that was shared before still opens the same garage" {
  expect written(shared_rooms())
    == "garage=AQEAJgIqMAIAACYMAwhODAEEJiQDCCokFAwBPBkCAQA8Yj5ab-sBICYgSGFydjwvYj4gIzE_DhJ5oQ"
  var every_case = List<Text>()
  for cases in [
    Material.all.map(it => it.name),
    Letter.all.map(it => it.name),
    Change.all.map(it => it.name),
    Direction.all.map(it => it.name),
    Bulk.all.map(it => it.name),
  ] {
    every_case.push(cases.join(" "))
  }

  expect every_case == [
    "concrete parked_cars",
    "a b c d e",
    "mirror flip turn_right turn_left grow shrink",
    "up right down left",
    "small medium large",
  ]
}

test "a link that's cut short anywhere is refused" {
  fragment = written(each(shared_rooms(), largest()))
  for size in 0..fragment.size { expect design_in(fragment.first_bytes(size)) is none }
}

test "a link with any one character changed, dropped or added is refused" {
  fragment = written(shared_rooms())
  alphabet = "ABCDEFGHIJKLMNOPQRSTUVWXYZabcdefghijklmnopqrstuvwxyz0123456789-_=. "
  for index in 0..fragment.size {
    (before, after) = (fragment[..index], fragment[index + 1..])
    expect design_in("{before}{after}") is none
    for char in alphabet.chars {
      changed = "{before}{char}{after}"
      expect changed == fragment or design_in(changed) is none
      expect design_in("{fragment[..=index]}{char}{after}") is none
    }
  }
}

test "a forged link with a good checksum is refused, or inspected like any other" (seed: u32) {
  set_time_limit(120s)
  var rng = random.new(seed)
  var bytes = numbers_in(shared_rooms().layout).map(number => u8(number))
  for _ in 0..=rng.below(3) {
    bytes[rng.below(bytes.size)] = u8(rng.below([4, 50, 256][rng.below(3)]))
  }

  bytes.put_be32(crc.crc32(0, bytes))
  design = design_in(prefix + codec.base64_url(bytes)) else return
  approved = approve(design) catch found {
    expect found != :valet_failed
    return
  }

  expect not approved.level.bay.route.is_empty()
}

test "a link can't bring in a title that's too long" {
  design = design_in(written(Design { ..shared_rooms(), title: "x".repeat(41) }))
    else panic("it reads back")
  expect approve(design) fails Fault.long_title
}
