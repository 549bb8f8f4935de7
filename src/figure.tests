import ./draft { PartySize }
import ./samples { each_sheet, sheet_of }
import ./svg { Element, Font }
import ./viewer { name_of, reading_of }

// Returns the last of a scout's rectangles, which is painted over their pack.
fn shirt_of(scout: Element) -> Element { scout.of_tag("rect").last() else panic("a shirt") }

// Returns the mark that each scout should wear, given their names from the fastest to the slowest.
fn marks_for(names: [Text]) -> Map<Text, Text> {
  var marks = Map<Text, Text>()
  for capital, sharers in names.group_by(name => name[..1].upper_ascii()) {
    for at, name in sharers {
      marks[name] = if sharers.size == 1 { capital } else { "{capital}{at + 1}" }
    }
  }

  marks
}

// The names go from the fastest to the slowest.
fn check_shirts(sheet: Element, names: [Text]) {
  marks = marks_for(names)
  var colors = Map<Text, Text>()
  for scout in sheet.of_class("scout") {
    (name, shirt, written) = (name_of(scout), shirt_of(scout), scout.of_tag("text")[0])
    (color, size) = (shirt.attributes["fill"], written.number("font-size"))
    expect scout.lines() == [marks[name]]
    expect shirt.box().holds(written.box()) and written.attributes["fill"] != color
    expect if written.text.size == 1 { size == 17.0 } else { 12.0 <= size <= 17.0 }
    expect colors.get_or_insert(name, color) == color
  }

  expect Set.of(colors.values()).size == names.size
  expect Set.of(marks.values()).size == names.size
}

test "a scout wears their own mark and their own color in every picture" {
  set_time_limit(120s)
  sheet = each_sheet()
  times = reading_of(sheet).puzzle().minutes
  check_shirts(sheet, times.keys().sorted_by(name => times[name]))
}

// There are few, so that scouts often share one. W is the widest letter, and I the narrowest.
type Initial = w | t | i | q

test "any party's shirts tell them apart, whichever of them share an initial in either case" (
  number: Int,
  size: PartySize,
  initials: [(Initial, Bool); 8],
  font: Font,
) {
  set_time_limit(120s)
  endings = ["", "a", "en", "ess", "im", "om", "-Jo", "'Arcy"]
  names = List.filled_by(size, at => {
    (initial, is_capital) = initials[at]
    name = "{initial.name}{endings[at]}"
    if is_capital { name.upper_ascii() } else { name }
  })

  check_shirts(sheet_of(:named(number, names.join(",")), font), names)
}

test "every letter's mark fits, with every digit" {
  set_time_limit(120s)
  capital = Char(u8(each(65..=90)))
  names = List.filled_by(8, at => "{capital}{"a".repeat(at)}")
  check_shirts(sheet_of(:named(0, names.join(",")), each(Font.all)), names)
}

// Returns each name with each mark that it wears anywhere on the sheet, in the banner's order.
fn marks_worn(sheet: Element) -> List<Text> {
  Set.of(sheet.of_class("scout").map(scout => "{name_of(scout)} {scout.lines().join("")}")).keys()
}

test "a shirt's initial is a capital, however the name was typed" {
  expect marks_worn(sheet_of(:named(1, "priya, d'Arcy, Wen, l")))
    == ["priya P", "d'Arcy D", "Wen W", "l L"]
}

test "scouts who share an initial are numbered on their shirts, fastest first" {
  expect marks_worn(sheet_of(:named(267, "Tom,Tim,Tess,Quinn,jay")))
    == ["Tom T1", "Tim T2", "Tess T3", "Quinn Q", "jay J"]
  expect marks_worn(sheet_of(:named(267, "sam,Bo,S,Ben,Kit")))
    == ["sam S1", "Bo B1", "S S2", "Ben B2", "Kit K"]
}

test "naming the scouts changes none of the sheet's colors" {
  colors = [sheet_of(:invented(1, 4)), sheet_of(:named(1, "Priya, Tom, Wen, Leo"))].map(sheet => {
    sheet.all(part => part.attributes.has("fill")).map(part => part.attributes["fill"])
  })

  expect colors[0] == colors[1]
}

test "no scout stands in front of another's mark" {
  set_time_limit(120s)
  scouts = each_sheet().of_class("scout")
  boxes = scouts.map(scout => scout.box())
  for at, scout in scouts {
    mark = scout.of_tag("text")[0].box()
    expect not boxes[at + 1..].any(box => box.overlaps(mark))
  }
}
