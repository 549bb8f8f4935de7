import ./draft { PartySize }
import ./inventor
import ./samples { each_sheet, sheet_of }
import ./svg { Box, Element, Font }
import ./viewer { banner_of, name_of, paragraphs_in, reading_of, scouts_in }

test "the sheet has every sentence of the riddle, and labels each walker" {
  (number, size) = (each(0..3), each(4..=8))
  trap = inventor.invent(number, size)
  told = story.tell(number, trap)
  sheet = svg.read(draw(trap.puzzle, told))
  riddle = told.setting + told.rules + [story.both_banks, story.question]
  expect paragraphs_in(sheet).starts_with(riddle)

  lines = sheet.lines().join("|")
  expect lines.contains(" kg") == trap.puzzle.has_kilo_limit()
  for walker in trap.puzzle.party {
    weight = if trap.puzzle.has_kilo_limit() { "|{walker.kilos} kg" } else { "" }
    expect lines.contains("|{walker.name}|{walker.minutes} min{weight}|")
  }
}

// The one rope touches all who are crossing, and nobody else.
fn check_rope(panel: Element, walkers: [Text]) {
  ropes = panel.of_class("rope")
  expect ropes.size == 1
  holders = panel.of_class("scout").filter(scout => scout.box().overlaps(ropes[0].box()))
  expect holders.map(name_of).sorted() == walkers.sorted()
}

// An arrow has one corner at its tip, and two at its tail.
fn points_right(arrow: Element) -> Bool {
  box = arrow.box()
  ends = [box.left, box.right].map(x => arrow.points.count(corner => corner.x == x))
  expect ends.sorted() == [1, 2]
  ends[1] == 1
}

// Solves the riddle from the sheet's sentences, and follows the answer through its pictures.
fn check_sheet(sheet: Element) {
  reading = reading_of(sheet)
  reading.check()

  panels = sheet.of_class("panel")
  times = reading.puzzle().minutes
  var near = times.keys().sorted(), far = List<Text>(), elapsed = 0
  for at, walkers in reading.schedule() {
    panel = panels[at]
    near.retain(name => not walkers.has(name))
    far.retain(name => not walkers.has(name))
    elapsed += walkers.map(name => times[name]).max() else panic("somebody crosses")
    expect scouts_in(panel, :starting_bank) == near
    expect scouts_in(panel, :bridge) == walkers.sorted()
    expect scouts_in(panel, :camp_bank) == far.sorted()
    expect panel.lines().last() == "Total: {elapsed} min"
    check_rope(panel, walkers)
    expect points_right(panel.of_class("arrow")[0]) == (at % 2 == 0)
    if at % 2 == 0 { far += walkers } else { near = (near + walkers).sorted() }
  }

  campfire = panels[panels.size - 1]
  expect scouts_in(campfire, :campsite) == times.keys().sorted()
  expect campfire.lines().last_items(2) == ["Everyone is across!", "Total: {elapsed} min"]
}

test "a reader who has only the sheet finds the same answer, and sees it in the comic" (
  number: Int,
) {
  set_time_limit(120s)
  check_sheet(sheet_of(:invented(number, 4 + number.floor_mod(2))))
}

test "the same goes for large parties" {
  set_time_limit(120s)
  check_sheet(sheet_of(:invented(each(0..4), each(6..=8))))
}

test "and for the rare answers in which four cross, or three go back" {
  check_sheet(sheet_of(:invented(each(267, 4934), 5)))
}

test "a long remark about the fastest walker is whole, and as large as the others" {
  set_time_limit(120s)
  (number, size) = each((1, 4), (39, 6), (26, 8))
  told = story.tell(number, inventor.invent(number, size))
  sheet = sheet_of(:invented(number, size))
  paragraphs = sheet.of_class("paragraph")
  remarks = paragraphs.last_items(told.remarks.size)
  expect told.remarks[0].contains("if others may go back too")
  expect reading_of(sheet).remarks == told.remarks
  expect remarks[0].lines().size <= 2

  lines = remarks.flat_map(remark => remark.of_tag("text"))
  expect Set.of(lines.map(line => line.attributes["font-size"])).size == 1
}

test "a sheet with the scouts' own names tells the riddle and shows its answer" {
  set_time_limit(120s)
  check_sheet(sheet_of(each(samples.all.filter(sample => sample is :named(_, _)))))
}

// Returns the last of a scout's rectangles, which is painted over their pack.
fn shirt_of(scout: Element) -> Element { scout.of_tag("rect").last() else panic("a shirt") }

// Returns the mark that each scout should wear, given their names from the fastest to the slowest.
fn marks_for(names: [Text]) -> Map<Text, Text> {
  var marks = Map<Text, Text>()
  for capital, sharers in names.group_by(name => name[..1].upper_ascii()) {
    for at, name in sharers {
      marks[name] = if sharers.size == 1 { capital } else { "{capital}{at + 1}" }
    }
  }

  marks
}

// The names go from the fastest to the slowest.
fn check_shirts(sheet: Element, names: [Text]) {
  marks = marks_for(names)
  var colors = Map<Text, Text>()
  for scout in sheet.of_class("scout") {
    (name, shirt, written) = (name_of(scout), shirt_of(scout), scout.of_tag("text")[0])
    (color, size) = (shirt.attributes["fill"], written.number("font-size"))
    expect scout.lines() == [marks[name]]
    expect shirt.box().holds(written.box()) and written.attributes["fill"] != color
    expect if written.text.size == 1 { size == 17.0 } else { 12.0 <= size <= 17.0 }
    expect colors.get_or_insert(name, color) == color
  }

  expect Set.of(colors.values()).size == names.size
  expect Set.of(marks.values()).size == names.size
}

test "a scout wears their own mark and their own color in every picture" {
  set_time_limit(120s)
  sheet = each_sheet()
  times = reading_of(sheet).puzzle().minutes
  check_shirts(sheet, times.keys().sorted_by(name => times[name]))
}

// There are few, so that scouts often share one. W is the widest letter, and I the narrowest.
type Initial = w | t | i | q

test "the same goes for any party, whichever of them share an initial in either case" (
  number: Int,
  size: PartySize,
  initials: [(Initial, Bool); 8],
  font: Font,
) {
  set_time_limit(120s)
  endings = ["", "a", "en", "ess", "im", "om", "-Jo", "'Arcy"]
  names = List.filled_by(size, at => {
    (initial, is_capital) = initials[at]
    name = "{initial.name}{endings[at]}"
    if is_capital { name.upper_ascii() } else { name }
  })

  check_shirts(sheet_of(:named(number, names.join(",")), font), names)
}

test "every letter's mark fits, with every digit" {
  set_time_limit(120s)
  capital = Char(u8(each(65..=90)))
  names = List.filled_by(8, at => "{capital}{"a".repeat(at)}")
  check_shirts(sheet_of(:named(0, names.join(",")), each(Font.all)), names)
}

// Returns each name with each mark that it wears anywhere on the sheet, in the banner's order.
fn marks_worn(sheet: Element) -> List<Text> {
  Set.of(sheet.of_class("scout").map(scout => "{name_of(scout)} {scout.lines().join("")}")).keys()
}

test "a shirt's initial is a capital, however the name was typed" {
  expect marks_worn(sheet_of(:named(1, "priya, d'Arcy, Wen, l")))
    == ["priya P", "d'Arcy D", "Wen W", "l L"]
}

test "scouts who share an initial are numbered on their shirts, fastest first" {
  expect marks_worn(sheet_of(:named(267, "Tom,Tim,Tess,Quinn,jay")))
    == ["Tom T1", "Tim T2", "Tess T3", "Quinn Q", "jay J"]
  expect marks_worn(sheet_of(:named(267, "sam,Bo,S,Ben,Kit")))
    == ["sam S1", "Bo B1", "S S2", "Ben B2", "Kit K"]
}

test "naming the scouts changes none of the sheet's colors" {
  colors = [sheet_of(:invented(1, 4)), sheet_of(:named(1, "Priya, Tom, Wen, Leo"))].map(sheet => {
    sheet.all(part => part.attributes.has("fill")).map(part => part.attributes["fill"])
  })

  expect colors[0] == colors[1]
}

test "no scout stands in front of another's mark" {
  set_time_limit(120s)
  scouts = each_sheet().of_class("scout")
  boxes = scouts.map(scout => scout.box())
  for at, scout in scouts {
    mark = scout.of_tag("text")[0].box()
    expect not boxes[at + 1..].any(box => box.overlaps(mark))
  }
}

test "each scout in the banner stands above their own name and figures" {
  set_time_limit(120s)
  sheet = each_sheet()
  (banner, riddle) = (banner_of(sheet), reading_of(sheet).puzzle())
  expect banner.of_class("scout").map(name_of) == riddle.minutes.keys()
  for scout in banner.of_class("scout") {
    (name, box) = (name_of(scout), scout.box())
    below = banner.of_tag("text")
      .filter(line => line.box().top > box.bottom and box.left < line.box().middle() < box.right)
    weight: List<Text> = if riddle.kilos.get(name) is some(kilos) { ["{kilos} kg"] } else { [] }
    expect below.map(line => line.text) == [name, "{riddle.minutes[name]} min"] + weight
  }
}

test "invented names fit in one row of the banner" {
  expect Lineup.of(each(draft.names)) == :one_row
}

test "a long name in the banner stays at full size, unless it's very wide" {
  names: List<Text> = ["Christabella", "Mary-Jane", "WWWWWWWWWWWW", "Bo"]
  lines = banner_of(sheet_of(:named(1, names.join(",")))).of_tag("text")
  expect lines.filter(line => names.has(line.text)).map(line => line.number("font-size"))
    == [17.0, 17.0, 9.0, 17.0]
}

test "the banner names the place, and what it takes to make the riddle again" {
  (number, size) = each((12, 4), (-7, 6))
  sheet = sheet_of(:invented(number, size))
  expect banner_of(sheet).lines().first_items(2)
    == ["The Bridge at {reading_of(sheet).place()}", "Riddle {number} for {size} walkers"]
}

test "the fold has all of the riddle above it, and all of the answer below" {
  set_time_limit(120s)
  sheet = each_sheet()
  folds = sheet.children.filter(part => part.attributes.has("stroke-dasharray"))
  expect folds.size == 1
  fold = folds[0].box()
  expect fold == Box { left: 0.0, top: fold.top, right: sheet.number("width"), bottom: fold.top }

  told = reading_of(sheet)
  var riddle = banner_of(sheet).lines() + [told.opening, told.introductions]
  for at, rule in told.rules { riddle += ["{at + 1}.", rule] }
  riddle += told.closing + ["Fold here to hide the answer"]
  above = sheet.of_tag("text").filter(line => line.box().top < fold.top)
  expect above.map(line => line.text).join(" ") == riddle.join(" ")
  expect above.all(line => line.box().bottom < fold.top)
  expect banner_of(sheet).box().bottom < fold.top
  expect sheet.of_class("panel").all(panel => panel.box().top > fold.top)

  // A browser shows the file's title however it's folded.
  expect sheet.children.filter(part => part.tag == "title").map(title => title.text) == [riddle[0]]
}

// Returns all that's painted on top of the paper, in order.
fn contents_of(sheet: Element) -> List<Element> {
  [title, defs, paper] = sheet.children[..3] else panic("there are three")
  expect [title.tag, defs.tag, paper.tag] == ["title", "defs", "rect"]
  sheet.children[3..]
}

test "nothing is cut off by the edge of the sheet" {
  set_time_limit(120s)
  sheet = each_sheet()
  (width, height) = (sheet.number("width"), sheet.number("height"))
  page = Box { left: 0.0, top: 0.0, right: width, bottom: height }
  expect sheet.tag == "svg" and sheet.attributes["xmlns"] == "http://www.w3.org/2000/svg"
  expect sheet.attributes["viewBox"] == "0 0 {width} {height}"
  expect sheet.children[2].box() == page
  expect contents_of(sheet).all(part => page.holds(part.box()))
}

test "a long rule isn't cut off on a machine that doesn't have Arial" {
  sheet = sheet_of(:invented(13, 4), :dejavu)
  cut_off = sheet.of_tag("text").filter(line => line.box().right > sheet.number("width"))
  expect cut_off.map(line => line.text) == []
}

test "the sheet reads across and down, and no part of it covers another" {
  set_time_limit(120s)
  boxes = contents_of(each_sheet())
    .flat_map(part => if part.is_a("paragraph") { part.children } else { [part] })
    .map(part => part.box())
  for at, box in boxes {
    for later in boxes[at + 1..] {
      is_beside = later.left >= box.right and later.top == box.top
      expect later.top >= box.bottom or is_beside
    }
  }
}

test "each picture keeps inside its frame, and its words cover no scout or other words" {
  set_time_limit(120s)
  sheet = each_sheet()
  for picture in [banner_of(sheet)] + sheet.of_class("panel") {
    frame = picture.children.last() else panic("there's a frame")
    expect frame.tag == "rect" and frame.attributes["fill"] == "none"
    expect frame.box() == picture.box()

    var taken = picture.of_class("scout").map(scout => scout.box())
    for line in picture.children.filter(part => part.tag == "text") {
      expect not taken.any(box => box.overlaps(line.box()))
      taken.push(line.box())
    }
  }
}

// Returns the scout at the tip of a panel's speech bubble, and what they say.
fn speech_in(panel: Element) -> (Text, Text)? {
  at = try panel.children.find_where(
    part => part.attributes.get("fill") == "#fff" and part.tag == "g"
  )
  (balloon, tail, words) =
    (panel.children[at].children[0], panel.children[at].children[1], panel.children[at + 1])
  scouts = panel.of_class("scout")
  expect balloon.box().holds(words.box())
  for part in [balloon, tail] {
    expect not scouts.any(scout => scout.box().overlaps(part.box()))
  }

  tip = tail.points[1]
  below_tip = Box { left: tip.x, top: tip.y, right: tip.x, bottom: tip.y + 10.0 }
  speakers = scouts.filter(scout => scout.box().overlaps(below_tip))
  expect speakers.size == 1
  (name_of(speakers[0]), words.text)
}

test "what a scout says is true of that scout and that crossing" {
  set_time_limit(120s)
  sheet = each_sheet()
  (reading, panels) = (reading_of(sheet), sheet.of_class("panel"))
  (riddle, schedule) = (reading.puzzle(), reading.schedule())
  expect speech_in(panels[0]) is not none
  for at, walkers in schedule {
    (speaker, words) = speech_in(panels[at]) else continue
    (is_crossing, is_back) = (walkers.has(speaker), at % 2 == 1)
    banks = [scouts_in(panels[at], :starting_bank), scouts_in(panels[at], :camp_bank)]
    is_true = match words.trim_suffix("!").words().list()[..] {
      ["Behave,", a, "and", b] => riddle.rules.has(:minded(a, b, speaker))
        and banks.any(bank => bank.has(a) and bank.has(b) and bank.has(speaker))
      ["Exactly", kilos, "kg.", ..] => {
        load = walkers.sum(name => riddle.kilos[name])
        is_crossing and kilos == "{load}" and riddle.rules.has(:load(load))
      }
      ["Me?", "I'm", "not", "the", "fastest"] =>
        is_crossing and is_back and riddle.minutes[speaker] != riddle.minutes.values().min()
      ["Slow", "down,", name] =>
        is_crossing and walkers.has(name) and riddle.minutes[name] < riddle.minutes[speaker]
      ["Yes,", "I'm", "going", "back", "too"] => is_crossing and is_back and walkers.size > 1
      ["Rope", "coming", "back"] => is_crossing and is_back
      ["I", "can", "smell", "the", "campfire"] => is_crossing and at == schedule.size - 1
      else => is_crossing
    }

    expect is_true
  }
}
