// Sheets for the tests of the page, the comic, the shirts and the speech bubbles.
import ./draft { PartySize }
import ./inventor
import ./roster
import ./sheet
import ./story
import ./svg { Element, Font }

// A riddle's number, with what `--walkers` or `--names` would be given.
pub type Sample = invented(number: Int, PartySize) | named(number: Int, Text)

pub fn sheet_of(sample: Sample, font: Font = :arial) -> Element {
  (number, trap) = match sample {
    :invented(number, size) => (number, inventor.invent(number, size))
    :named(number, names) => (number, inventor.invent_for(number, roster.parse(names)))
  }

  svg.read(sheet.draw(trap.puzzle, story.tell(number, trap)), font)
}

const widest_names = "WWWWWWWWWWWW, MWWWWWWWWWWW, OWWWWWWWWWWW, QWWWWWWWWWWW, HWWWWWWWWWWW"

pub const all: List<Sample> = [
  :invented(0, 4),
  :invented(1, 6),
  :invented(2, 7),
  :invented(26, 8),  // The fastest walker needs company, and then takes over 100 minutes.
  :invented(39, 6),  // The remark about the fastest walker gives two times.
  :invented(101, 4),  // A group goes back, and a load is full.
  :invented(157, 5),  // It has five rules, and a minder speaks up.
  :invented(267, 5),  // Four cross together.
  :invented(194, 8),  // It takes 15 crossings.
  :invented(1015, 8),  // A long bubble just clears the hats in a back row.
  :invented(4934, 5),  // Three go back together.
  :invented(7145, 8),  // It takes 17 crossings.
  :invented(Int.min_value(), 8),  // Its label is the longest.
  :named(1, "Priya, Tom, Wen, Leo"),
  :named(1, "Tom, Tess, T, Tommy"),       // One name is the initial that they all share.
  :named(2, "OOOn, Nnnnl, Emeka, Dddd"),  // These only just fit in one row.
  :named(3, "Mary-Jane, D'Arcy, Oscar, Christabella, Bo"),
  :named(3, widest_names),    // A minder says two names in one bubble.
  :named(267, widest_names),  // A caption has four names.
  :named(
    26,
    "Christabella, MOHAMMED-ALI, Wilhelmina, Bartholomew, O'Shaughness, Guadalupe, I, Emmanuelle",
  ),
  :named(267, "Tom, Tim, Tess, Quinn, Jay"),
  :named(194, "Wen, Will, Wanda, Wes, Willow, Walt, Wendy, Wyn"),  // These have the widest marks.
]

// A test that calls this runs once for every sample in every font.
pub fn each_sheet() -> Element { sheet_of(each(all), each(Font.all)) }
