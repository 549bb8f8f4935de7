// Returns each piece of `svg` that's between these two marks.
fn between(svg: Str, opening: Str, closing: Str) -> List<Text> {
  svg.split_text(opening).list()[1..].map(rest => Text(rest.cut_text(closing).0))
}

fn lines_in(svg: Str) -> List<Text> {
  between(svg, "<text ", "</text>").map(line => {
    (line.cut('>').1 else panic("the tag ends")).replace("&#39;", "'")
  })
}

fn paragraphs_in(svg: Str) -> List<Text> {
  between(svg, "<g class=\"paragraph\">", "</g>").map(lines => lines_in(lines).join(" "))
}

test "the sheet has every sentence of the riddle, and labels each walker" {
  (number, size) = (each(0..3), each(4..=8))
  trap = inventor.invent(number, size)
  told = story.tell(number, trap)
  svg = draw(trap, told)
  riddle = told.setting + told.rules + [story.both_banks, story.question]
  expect paragraphs_in(svg).starts_with(riddle)

  lines = lines_in(svg).join("|")
  expect lines.contains(" kg") == trap.puzzle.has_kilo_limit()
  for walker in trap.puzzle.party {
    weight = if trap.puzzle.has_kilo_limit() { "|{walker.kilos} kg" } else { "" }
    expect lines.contains("|{walker.name}|{walker.minutes} min{weight}|")
  }
}
