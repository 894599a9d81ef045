import ../helpers/layouts { longest_emoji }

test "a title has up to 40 characters, of any kind" {
  character = each("a", "ë", "e\u{308}", "🛸", "🇳🇿", "👨‍👩‍👧‍👦", longest_emoji)
  expect fits(character.repeat(40)) and not fits(character.repeat(41))
}

test "one character can't be piled so high that it would overflow a link" {
  expect not fits("e" + "\u{308}".repeat(520))
}
