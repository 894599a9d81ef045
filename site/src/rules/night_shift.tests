import codec
import sha256
import ./levels

test "a night is the same each time, and unlike the next" {
  expect level(7) == level(7)
  expect level(7).garage != level(8).garage
}

fn layout(level: Level) -> Text {
  var text = "{level.title}: {level.entrance.x} {level.entrance.y}"
  for block in level.garage.blocks {
    text.add(", {block.area.left} {block.area.top} {block.area.right} {block.area.bottom}")
  }

  for gate in level.garage.gates + level.bay.route {
    mouth = gate.entry
    text.add(", {gate.change.name} {mouth.at.x} {mouth.at.y} {mouth.facing.name} {mouth.width}")
  }

  "{text}, {level.bay.center.x} {level.bay.center.y}"
}

// Only a night's number is saved. If this fails, players' stamps would pass to other garages.
test "the saved numbers 8 to 57 are still the garages that players have parked in" {
  var hash = sha256.Sha256()
  for number in 8..=57 { hash.add(layout(levels.numbered(number))) }
  expect codec.hex(hash.digest())
    == "ce8d261eb54f440cd1a7a057f9e87ed2318df52b67979b6027fbcce879b07860"
}
