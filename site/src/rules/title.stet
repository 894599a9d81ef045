// The limit on a home-made garage's title.
import leb128
import unicode

pub const most_characters = 40

// The longest emoji is packed in 26 bytes. Only a pile of accents makes a character longer.
pub const most_bytes = most_characters * 26

// A character is what a reader would count as one, however many code points it has.
pub fn fits(title: Str) -> Bool {
  packed(title).size <= most_bytes and unicode.grapheme_count(title) <= most_characters
}

// A title as it's kept in a link. UTF-8 would be too long for 40 of the longest emoji.
pub fn packed(title: Str) -> List<u8> {
  var bytes = List<u8>()
  for char in title.chars { leb128.put(edit bytes, u32(char)) }
  bytes
}
