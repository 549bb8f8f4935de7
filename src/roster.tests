test "names are kept as they were typed, without the spaces around them" {
  expect parse(" Mary-Jane,D'Arcy , oscar,\tChristabella,\nB ")
    == ["Mary-Jane", "D'Arcy", "oscar", "Christabella", "B"]
}

test "there are 4 to 8 names" {
  count = each(1..=9)
  text = "A,B,C,D,E,F,G,H,I"[..2 * count - 1]
  if 4 <= count <= 8 {
    expect parse(text).size == count
  } else {
    expect parse(text) fails Unusable { mistakes: [:wrong_count(count)] }
  }
}

test "a name is a letter, and then up to 11 letters, hyphens or apostrophes" {
  word = each("", "Christabellas", "R2D2", "-Jo", "'Jo", "Mary Jane", "Zoë", "Éa", "D’Arcy", "A<b")
  expect parse("Priya,Tom, {word} ,Leo") fails Unusable { mistakes: [:not_a_name(word)] }
}

test "names may share an initial, or begin with another name or with \"and\"" {
  expect parse("Tom,tess,T,Tommy,Andy") == ["Tom", "tess", "T", "Tommy", "Andy"]
}

test "a name can't be given twice, in any case" {
  name = each("Tom", "tOM")
  expect parse("Tom,Wen,Leo,{name}") fails Unusable { mistakes: [:repeated(name)] }
}

test "nobody can be called \"and\"" {
  name = each("and", "And", "AND")
  expect parse("{name},Tom,Wen,Leo") fails Unusable { mistakes: [:reserved(name)] }
}

test "every mistake is found, in order" {
  expect parse("Tom,tom,") fails Unusable {
    mistakes: [:wrong_count(3), :repeated("tom"), :not_a_name("")],
  }
}
