// Why every Text has a place in one row. There are only so many, since a Text's size has a limit.

part of variable

spec fn longest_text() -> Int {
  opaque

  claim result >= 1 << 56

  1 << 56
}

// How many strings have at most this many bytes.
spec fn text_count(room: Int) -> Int {
  opaque

  claim result > 0

  if room <= 0 { 1 } else { 1 + 256 * text_count(room - 1) }
}

// How many of them are less than this one.
spec fn texts_before(text: [u8], room: Int) -> Int {
  opaque

  decreases text.size
  claim result >= 0
  claim if text.size <= room { result < text_count(room) }

  first = text.first() else return 0
  1 + first * text_count(room - 1) + texts_before(text[1..], room - 1)
}

proof fn texts_keep_order(a: [u8], b: [u8], room: Int) {
  require a.size <= room, b.size <= room
  decreases a.size
  claim (a < b) == (texts_before(a, room) < texts_before(b, room))
  claim (a == b) == (texts_before(a, room) == texts_before(b, room))

  if a.size > 0 and b.size > 0 { texts_keep_order(a[1..], b[1..], room - 1) }
}

pub proof fn texts_have_places() {
  claim has_places<Text>()

  prove every a: Text {
    every b: Text {
      texts_before(a, longest_text()) != texts_before(b, longest_text()) or identical(a, b)
    }
  } by {
    texts_keep_order(a, b, longest_text())
  }
}

internal proof fn places_differ<V: Variable>(a: V, b: V) {
  about place_of(a), place_of(b)
  claim if has_places<V>() and place_of(a).index == place_of(b).index { identical(a, b) }
}
