import ./svg { Font }

const alphabet = " !',-.0123456789:?ABCDEFGHIJKLMNOPQRSTUVWXYZabcdefghijklmnopqrstuvwxyz"

// Lines, captions and speech bubbles are all fitted by `width`, so it must never come up short.
fn check_room(words: Str, size: Int) {
  for face in Font.all {
    expect F64(width(words, size)) >= face.width(words, F64(size), is_bold: false)
    expect F64(width(words, size, :bold)) >= face.width(words, F64(size), is_bold: true)
  }
}

test "every letter is given room, in every font" {
  for letter in alphabet.chars { check_room("{letter}", 1000) }
}

test "any words are given room, at any size" (picks: List<u8>, size: u8) {
  letters = alphabet.char_list()
  check_room(picks.map(pick => "{letters[Int(pick) % letters.size]}").join(""), size)
}
