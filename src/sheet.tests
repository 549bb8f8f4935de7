// The page's words and layout. comic.tests solves the riddle from those words, and follows its
// answer through the panels.
import ./draft
import ./inventor
import ./samples { each_sheet, sheet_of }
import ./svg { Box, Element }
import ./viewer { banner_of, name_of, paragraphs_in, reading_of }

test "the sheet has every sentence of the riddle, and labels each walker" {
  (number, size) = (each(0..3), each(4..=8))
  trap = inventor.invent(number, size)
  told = story.tell(number, trap)
  sheet = svg.read(draw(trap.puzzle, told))
  riddle = told.setting + told.rules + [story.both_banks, story.question]
  expect paragraphs_in(sheet).starts_with(riddle)

  lines = sheet.lines().join("|")
  expect lines.contains(" kg") == trap.puzzle.has_kilo_limit()
  for walker in trap.puzzle.party {
    weight = if trap.puzzle.has_kilo_limit() { "|{walker.kilos} kg" } else { "" }
    expect lines.contains("|{walker.name}|{walker.minutes} min{weight}|")
  }
}

test "a long remark about the fastest walker is whole, and as large as the others" {
  set_time_limit(120s)
  (number, size) = each((1, 4), (39, 6), (26, 8))
  told = story.tell(number, inventor.invent(number, size))
  sheet = sheet_of(:invented(number, size))
  paragraphs = sheet.of_class("paragraph")
  remarks = paragraphs.last_items(told.remarks.size)
  expect told.remarks[0].contains("if others may go back too")
  expect reading_of(sheet).remarks == told.remarks
  expect remarks[0].lines().size <= 2

  lines = remarks.flat_map(remark => remark.of_tag("text"))
  expect Set.of(lines.map(line => line.attributes["font-size"])).size == 1
}

test "each scout in the banner stands above their own name and figures" {
  set_time_limit(120s)
  sheet = each_sheet()
  (banner, riddle) = (banner_of(sheet), reading_of(sheet).puzzle())
  expect banner.of_class("scout").map(name_of) == riddle.minutes.keys()
  for scout in banner.of_class("scout") {
    (name, box) = (name_of(scout), scout.box())
    below = banner.of_tag("text")
      .filter(line => line.box().top > box.bottom and box.left < line.box().middle() < box.right)
    weight: List<Text> = if riddle.kilos.get(name) is some(kilos) { ["{kilos} kg"] } else { [] }
    expect below.map(line => line.text) == [name, "{riddle.minutes[name]} min"] + weight
  }
}

test "invented names fit in one row of the banner" {
  expect Lineup.of(each(draft.names)) == :one_row
}

test "a long name in the banner stays at full size, unless it's very wide" {
  names: List<Text> = ["Christabella", "Mary-Jane", "WWWWWWWWWWWW", "Bo"]
  lines = banner_of(sheet_of(:named(1, names.join(",")))).of_tag("text")
  expect lines.filter(line => names.has(line.text)).map(line => line.number("font-size"))
    == [17.0, 17.0, 9.0, 17.0]
}

test "the banner names the place, and what it takes to make the riddle again" {
  (number, size) = each((12, 4), (-7, 6))
  sheet = sheet_of(:invented(number, size))
  expect banner_of(sheet).lines().first_items(2)
    == ["The Bridge at {reading_of(sheet).place()}", "Riddle {number} for {size} walkers"]
}

test "the fold has all of the riddle above it, and all of the answer below" {
  set_time_limit(120s)
  sheet = each_sheet()
  folds = sheet.children.filter(part => part.attributes.has("stroke-dasharray"))
  expect folds.size == 1
  fold = folds[0].box()
  expect fold == Box { left: 0.0, top: fold.top, right: sheet.number("width"), bottom: fold.top }

  told = reading_of(sheet)
  var riddle = banner_of(sheet).lines() + [told.opening, told.introductions]
  for at, rule in told.rules { riddle += ["{at + 1}.", rule] }
  riddle += told.closing + ["Fold here to hide the answer"]
  above = sheet.of_tag("text").filter(line => line.box().top < fold.top)
  expect above.map(line => line.text).join(" ") == riddle.join(" ")
  expect above.all(line => line.box().bottom < fold.top)
  expect banner_of(sheet).box().bottom < fold.top
  expect sheet.of_class("panel").all(panel => panel.box().top > fold.top)

  // A browser shows the file's title however it's folded.
  expect sheet.children.filter(part => part.tag == "title").map(title => title.text) == [riddle[0]]
}

// Returns all that's painted on top of the paper, in order.
fn contents_of(sheet: Element) -> List<Element> {
  [title, defs, paper] = sheet.children[..3] else panic("there are three")
  expect [title.tag, defs.tag, paper.tag] == ["title", "defs", "rect"]
  sheet.children[3..]
}

test "nothing is cut off by the edge of the sheet" {
  set_time_limit(120s)
  sheet = each_sheet()
  (width, height) = (sheet.number("width"), sheet.number("height"))
  page = Box { left: 0.0, top: 0.0, right: width, bottom: height }
  expect sheet.tag == "svg" and sheet.attributes["xmlns"] == "http://www.w3.org/2000/svg"
  expect sheet.attributes["viewBox"] == "0 0 {width} {height}"
  expect sheet.children[2].box() == page
  expect contents_of(sheet).all(part => page.holds(part.box()))
}

test "a long rule isn't cut off on a machine that doesn't have Arial" {
  sheet = sheet_of(:invented(13, 4), :dejavu)
  cut_off = sheet.of_tag("text").filter(line => line.box().right > sheet.number("width"))
  expect cut_off.map(line => line.text) == []
}

test "the sheet reads across and down, and no part of it covers another" {
  set_time_limit(120s)
  boxes = contents_of(each_sheet())
    .flat_map(part => if part.is_a("paragraph") { part.children } else { [part] })
    .map(part => part.box())
  for at, box in boxes {
    for later in boxes[at + 1..] {
      is_beside = later.left >= box.right and later.top == box.top
      expect later.top >= box.bottom or is_beside
    }
  }
}

test "each picture keeps inside its frame, and its words cover no scout or other words" {
  set_time_limit(120s)
  sheet = each_sheet()
  for picture in [banner_of(sheet)] + sheet.of_class("panel") {
    frame = picture.children.last() else panic("there's a frame")
    expect frame.tag == "rect" and frame.attributes["fill"] == "none"
    expect frame.box() == picture.box()

    var taken = picture.of_class("scout").map(scout => scout.box())
    for line in picture.children.filter(part => part.tag == "text") {
      expect not taken.any(box => box.overlaps(line.box()))
      taken.push(line.box())
    }
  }
}
