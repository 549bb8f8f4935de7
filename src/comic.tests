import ./draft
import ./svg { Box, Font }
import ./viewer

// No load limit lets more than five cross together.
fn longest_caption(names: [Text]) -> Html {
  caption_lines("18. {names[..4].join(", ")} and {names[4]} go back in 20 minutes.")
}

test "a caption of invented names stays on one line" {
  widest = draft.names
    .filter_map(row => row.max_by(name => lettering.width(name, 100)))
    .sorted_by(name => -lettering.width(name, 100))
  expect longest_caption(widest).xml().count("<text ") == 1
}

test "the widest caption of all keeps to its strip, and is large enough to read" {
  drawn = longest_caption(List.filled(5, "W".repeat(12)))
  caption = svg.read("<g>{drawn.xml()}</g>", each(Font.all))
  expect Box { left: 0.0, top: 0.0, right: viewer.panel_end, bottom: 34.0 }.holds(caption.box())
  expect caption.children.map(line => line.number("font-size")) == [10.0, 10.0]
}
