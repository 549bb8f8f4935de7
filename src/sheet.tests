import ./reader { Reading }
import ./inventor
import ./draft

// Returns each piece of `svg` that's between these two marks.
fn between(svg: Str, opening: Str, closing: Str) -> List<Text> {
  svg.split_text(opening).list()[1..].map(rest => Text(rest.cut_text(closing).0))
}

fn lines_in(svg: Str) -> List<Text> {
  between(svg, "<text ", "</text>").map(line => {
    (line.cut('>').1 else panic("the tag ends")).replace("&#39;", "'")
  })
}

fn paragraphs_in(svg: Str) -> List<Text> {
  between(svg, "<g class=\"paragraph\">", "</g>").map(lines => lines_in(lines).join(" "))
}

test "the sheet has every sentence of the riddle, and labels each walker" {
  (number, size) = (each(0..3), each(4..=8))
  trap = inventor.invent(number, size)
  told = story.tell(number, trap)
  svg = draw(trap.puzzle, told)
  riddle = told.setting + told.rules + [story.both_banks, story.question]
  expect paragraphs_in(svg).starts_with(riddle)

  lines = lines_in(svg).join("|")
  expect lines.contains(" kg") == trap.puzzle.has_kilo_limit()
  for walker in trap.puzzle.party {
    weight = if trap.puzzle.has_kilo_limit() { "|{walker.kilos} kg" } else { "" }
    expect lines.contains("|{walker.name}|{walker.minutes} min{weight}|")
  }
}

// Returns the names of the scouts who are drawn in a panel between these distances from its left.
fn scouts_in(panel: Str, left: Int, right: Int) -> List<Text> {
  between(panel, "class=\"scout\" transform=\"translate(", "</title>")
    .filter(scout => left <= (scout.cut(' ').0.to_int() else panic("a number")) < right)
    .map(scout => Text(scout.cut_last('>').1 else panic("a name")))
    .sorted()
}

// Solves the riddle from the sheet's sentences, and follows the answer through its pictures.
fn check_sheet(number: Int, size: draft.PartySize) {
  trap = inventor.invent(number, size)
  svg = draw(trap.puzzle, story.tell(number, trap))
  paragraphs = paragraphs_in(svg)
  asked = paragraphs.find(story.question) else panic("there's a question")
  panels = between(svg, "class=\"panel\"", "class=\"paragraph\"")
  var steps = List<Text>()
  for at, panel in panels[..panels.size - 1] {
    caption = lines_in(panel).last_items(2)[0]
    steps.push(caption.strip_prefix("{at + 1}. ") else panic("panels are numbered in order"))
  }

  reading = Reading {
    opening: paragraphs[0],
    introductions: paragraphs[1],
    rules: paragraphs[2..asked - 1],
    closing: paragraphs[asked - 1..asked + 1],
    verdict: paragraphs[asked + 1],
    steps,
    remarks: paragraphs[asked + 2..],
  }

  reading.check()

  times = reading.puzzle().minutes
  var near = times.keys().sorted(), far = List<Text>(), elapsed = 0
  for at, walkers in reading.schedule() {
    panel = panels[at]
    near.retain(name => not walkers.has(name))
    far.retain(name => not walkers.has(name))
    elapsed += walkers.map(name => times[name]).max() else panic("somebody crosses")
    expect scouts_in(panel, 0, 148) == near
    expect scouts_in(panel, 148, 302) == walkers.sorted()
    expect scouts_in(panel, 302, 450) == far.sorted()
    expect lines_in(panel).last() == "Total: {elapsed} min"
    expect panel.count("class=\"rope\"") == 1
    expect panel.contains(if at % 2 == 0 { " 222h42" } else { " 222h-42" })  // The arrow's shaft.
    if at % 2 == 0 { far += walkers } else { near = (near + walkers).sorted() }
  }

  expect scouts_in(panels[panels.size - 1], 130, 450) == times.keys().sorted()
}

test "a reader who has only the sheet finds the same answer, and sees it in the comic" (
  number: Int,
) {
  set_time_limit(120s)
  check_sheet(number, 4 + number.floor_mod(2))
}

test "the same goes for large parties" {
  set_time_limit(120s)
  check_sheet(each(0..4), each(6..=8))
}
