import ./draft { PartySize }
import ./inventor
import ./reader { Reading }
import ./svg { Box, Element }

fn sheet_for(number: Int, size: PartySize) -> Element {
  trap = inventor.invent(number, size)
  svg.read(draw(trap.puzzle, story.tell(number, trap)))
}

fn paragraphs_in(sheet: Element) -> List<Text> {
  sheet.of_class("paragraph").map(paragraph => paragraph.lines().join(" "))
}

fn name_of(scout: Element) -> Text { scout.of_tag("title")[0].text }

test "the sheet has every sentence of the riddle, and labels each walker" {
  (number, size) = (each(0..3), each(4..=8))
  trap = inventor.invent(number, size)
  told = story.tell(number, trap)
  sheet = svg.read(draw(trap.puzzle, told))
  riddle = told.setting + told.rules + [story.both_banks, story.question]
  expect paragraphs_in(sheet).starts_with(riddle)

  lines = sheet.lines().join("|")
  expect lines.contains(" kg") == trap.puzzle.has_kilo_limit()
  for walker in trap.puzzle.party {
    weight = if trap.puzzle.has_kilo_limit() { "|{walker.kilos} kg" } else { "" }
    expect lines.contains("|{walker.name}|{walker.minutes} min{weight}|")
  }
}

// Returns the names of the scouts who are drawn in a panel between these distances from its left.
fn scouts_in(panel: Element, left: F64, right: F64) -> List<Text> {
  edge = panel.box().left
  panel.of_class("scout")
    .filter(scout => left <= scout.box().middle() - edge < right)
    .map(name_of)
    .sorted()
}

fn reading_of(sheet: Element) -> Reading {
  paragraphs = paragraphs_in(sheet)
  asked = paragraphs.find(story.question) else panic("there's a question")
  panels = sheet.of_class("panel")
  var steps = List<Text>()
  for at, panel in panels[..panels.size - 1] {
    caption = panel.lines().last_items(2)[0]
    steps.push(caption.strip_prefix("{at + 1}. ") else panic("panels are numbered in order"))
  }

  Reading {
    opening: paragraphs[0],
    introductions: paragraphs[1],
    rules: paragraphs[2..asked - 1],
    closing: paragraphs[asked - 1..asked + 1],
    verdict: paragraphs[asked + 1],
    steps,
    remarks: paragraphs[asked + 2..],
  }
}

// Solves the riddle from the sheet's sentences, and follows the answer through its pictures.
fn check_sheet(number: Int, size: PartySize) {
  sheet = sheet_for(number, size)
  reading = reading_of(sheet)
  reading.check()

  panels = sheet.of_class("panel")
  times = reading.puzzle().minutes
  var near = times.keys().sorted(), far = List<Text>(), elapsed = 0
  for at, walkers in reading.schedule() {
    panel = panels[at]
    near.retain(name => not walkers.has(name))
    far.retain(name => not walkers.has(name))
    elapsed += walkers.map(name => times[name]).max() else panic("somebody crosses")
    expect scouts_in(panel, 0.0, 148.0) == near
    expect scouts_in(panel, 148.0, 302.0) == walkers.sorted()
    expect scouts_in(panel, 302.0, 450.0) == far.sorted()
    expect panel.lines().last() == "Total: {elapsed} min"
    expect panel.of_class("rope").size == 1
    shaft = if at % 2 == 0 { " 222h42" } else { " 222h-42" }
    expect panel.of_class("arrow")[0].attributes["d"].contains(shaft)
    if at % 2 == 0 { far += walkers } else { near = (near + walkers).sorted() }
  }

  expect scouts_in(panels[panels.size - 1], 130.0, 450.0) == times.keys().sorted()
}

test "a reader who has only the sheet finds the same answer, and sees it in the comic" (
  number: Int,
) {
  set_time_limit(120s)
  check_sheet(number, 4 + number.floor_mod(2))
}

test "the same goes for large parties" {
  set_time_limit(120s)
  check_sheet(each(0..4), each(6..=8))
}
