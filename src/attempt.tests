import ./riddle { Walker }

fn parsed(text: Str, names: Str = "Gita Jo Anya Sam") -> List<Group> {
  parse(names.words().map(name => Walker { name, minutes: 1, kilos: 40 }), text)
}

test "walkers go by name or initial, in any order and either case" {
  expect parsed("Gita and Jo, g, S A") == [0b0011, 0b0001, 0b1100]
  expect parsed("  sAM\tAND  gita and,j\n,and a") == [0b1001, 0b0010, 0b0100]
}

test "a blank attempt has no crossings" { expect parsed(each("", "  ", "\t\n")) == [] }

test "a word has to be a whole name or an initial" {
  word = each("Bob", "b", "Git", "Gitas", "GJ", "Sam.", "an", "&", "é")
  expect parsed("G, {word}") fails Unreadable { mistakes: [:names_nobody(2, word)] }
}

test "a walker can't be named twice in one crossing, however it's spelled" {
  expect parsed("Gita Jo g") fails Unreadable { mistakes: [:named_twice(1, "g")] }
}

test "a crossing can't be empty" {
  expect parsed(each("G,", "G, ,G", "G, and")) fails Unreadable { mistakes: [:empty(2)] }
  expect parsed(each(",G", "and")) fails Unreadable { mistakes: [:empty(1)] }
}

test "every mistake is found, in order" {
  expect parsed("Bob,, S sam") fails Unreadable {
    mistakes: [:names_nobody(1, "Bob"), :empty(2), :named_twice(3, "sam")],
  }
}

test "walkers who share an initial go by their whole names" {
  names = "Tom tess D'Arcy Tommy-Lee"
  expect parsed("Tess d, TOM, tommy-lee d'arcy", names) == [0b0110, 0b0001, 0b1100]
  expect parsed("T, Tom Tess t", names) fails Unreadable {
    mistakes: [:names_several(1, "T"), :names_several(2, "t")],
  }
}

test "a name of one letter comes before another walker's initial" {
  expect parsed("t, Tom, Tess T", "Tom T Tess Jo") == [0b0010, 0b0001, 0b0110]
}
