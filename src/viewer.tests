// Finds the parts of a sheet, as someone who looks at it would.
import ./reader { Reading }
import ./story
import ./svg { Element }

// Distances from the left of a panel. They're kept apart from the comic's own on purpose.
const bridge_start = 148.0
const bridge_end = 302.0
const campsite_start = 130.0  // The last panel has its bridge further left.
pub const panel_end = 450.0

pub table Area  | left: F64      | right: F64 {
  starting_bank | 0.0            | bridge_start
  bridge        | bridge_start   | bridge_end
  camp_bank     | bridge_end     | panel_end
  campsite      | campsite_start | panel_end
}

pub fn banner_of(sheet: Element) -> Element {
  sheet.children.first_where(part => part.tag == "g") else panic("there's a banner")
}

pub fn paragraphs_in(sheet: Element) -> List<Text> {
  sheet.of_class("paragraph").map(paragraph => paragraph.lines().join(" "))
}

pub fn name_of(scout: Element) -> Text { scout.of_tag("title")[0].text }

// Returns the names of the scouts who are drawn in this part of a panel, in alphabetical order.
pub fn scouts_in(panel: Element, area: Area) -> List<Text> {
  edge = panel.box().left
  panel.of_class("scout")
    .filter(scout => area.left <= scout.box().middle() - edge < area.right)
    .map(name_of)
    .sorted()
}

// A panel ends with its caption's strip, the caption's lines, the total and the frame.
fn caption_of(panel: Element) -> Text {
  strip = panel.of_tag("rect").last_items(2)[0].box()
  panel.of_tag("text").filter(line => strip.holds(line.box())).map(line => line.text).join(" ")
}

pub fn reading_of(sheet: Element) -> Reading {
  paragraphs = paragraphs_in(sheet)
  asked = paragraphs.find(story.question) else panic("there's a question")
  panels = sheet.of_class("panel")
  var steps = List<Text>()
  for at, panel in panels[..panels.size - 1] {
    caption = caption_of(panel)
    steps.push(caption.strip_prefix("{at + 1}. ") else panic("panels are numbered in order"))
  }

  Reading {
    opening: paragraphs[0],
    introductions: paragraphs[1],
    rules: paragraphs[2..asked - 1],
    closing: paragraphs[asked - 1..asked + 1],
    verdict: paragraphs[asked + 1],
    steps,
    remarks: paragraphs[asked + 2..],
  }
}
