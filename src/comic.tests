import ./draft
import ./samples { sheet_of }
import ./svg { Box, Element, Font }
import ./viewer { name_of, reading_of, scouts_in }

// The one rope touches all who are crossing, and nobody else.
fn check_rope(panel: Element, walkers: [Text]) {
  ropes = panel.of_class("rope")
  expect ropes.size == 1
  holders = panel.of_class("scout").filter(scout => scout.box().overlaps(ropes[0].box()))
  expect holders.map(name_of).sorted() == walkers.sorted()
}

// An arrow has one corner at its tip, and two at its tail.
fn points_right(arrow: Element) -> Bool {
  box = arrow.box()
  ends = [box.left, box.right].map(x => arrow.points.count(corner => corner.x == x))
  expect ends.sorted() == [1, 2]
  ends[1] == 1
}

// Solves the riddle from the sheet's sentences, and follows the answer through its pictures.
fn check_sheet(sheet: Element) {
  reading = reading_of(sheet)
  reading.check()

  panels = sheet.of_class("panel")
  times = reading.puzzle().minutes
  var near = times.keys().sorted(), far = List<Text>(), elapsed = 0
  for at, walkers in reading.schedule() {
    panel = panels[at]
    near.retain(name => not walkers.has(name))
    far.retain(name => not walkers.has(name))
    elapsed += walkers.map(name => times[name]).max() else panic("somebody crosses")
    expect scouts_in(panel, :starting_bank) == near
    expect scouts_in(panel, :bridge) == walkers.sorted()
    expect scouts_in(panel, :camp_bank) == far.sorted()
    expect panel.lines().last() == "Total: {elapsed} min"
    check_rope(panel, walkers)
    expect points_right(panel.of_class("arrow")[0]) == (at % 2 == 0)
    if at % 2 == 0 { far += walkers } else { near = (near + walkers).sorted() }
  }

  campfire = panels[panels.size - 1]
  expect scouts_in(campfire, :campsite) == times.keys().sorted()
  expect campfire.lines().last_items(2) == ["Everyone is across!", "Total: {elapsed} min"]
}

test "a reader who has only the sheet finds the same answer, and sees it in the comic" (
  number: Int,
) {
  set_time_limit(120s)
  check_sheet(sheet_of(:invented(number, 4 + number.floor_mod(2))))
}

test "a large party's sheet tells the riddle and shows its answer" {
  set_time_limit(120s)
  check_sheet(sheet_of(:invented(each(0..4), each(6..=8))))
}

test "the comic shows the rare answers in which four cross, or three go back" {
  check_sheet(sheet_of(:invented(each(267, 4934), 5)))
}

test "a sheet with the scouts' own names tells the riddle and shows its answer" {
  set_time_limit(120s)
  check_sheet(sheet_of(each(samples.all.filter(sample => sample is :named(_, _)))))
}

// No load limit lets more than five cross together.
fn longest_caption(names: [Text]) -> Html {
  caption_lines("18. {names[..4].join(", ")} and {names[4]} go back in 20 minutes.")
}

test "a caption of invented names stays on one line" {
  widest = draft.names
    .filter_map(row => row.max_by(name => lettering.width(name, 100)))
    .sorted_by(name => -lettering.width(name, 100))
  expect longest_caption(widest).xml().count("<text ") == 1
}

test "the widest caption of all keeps to its strip, and is large enough to read" {
  drawn = longest_caption(List.filled(5, "W".repeat(12)))
  caption = svg.read("<g>{drawn.xml()}</g>", each(Font.all))
  expect Box { left: 0.0, top: 0.0, right: viewer.panel_end, bottom: 34.0 }.holds(caption.box())
  expect caption.children.map(line => line.number("font-size")) == [10.0, 10.0]
}
