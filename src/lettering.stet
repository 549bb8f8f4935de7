// Text in SVG, which has no line breaking of its own.
import markup
import unicode/wrapping

// The first three share their letter widths. On Linux the last is often the wider DejaVu Sans.
pub const font = "Arial, Helvetica, Liberation Sans, sans-serif"
pub const ink = "#2b2340"

pub type Anchor = start | middle | end
pub type Weight = normal | bold

pub data Style { size: Int, color: Str = ink, weight: Weight = :normal, anchor: Anchor = :start }

// Returns enough room for the words, in any of those fonts.
pub fn width(words: Str, size: Int, weight: Weight = :normal) -> Int {
  hundredths = match weight {
    :normal => words.bytes.sum(letter_width)
    :bold => words.bytes.sum(bold_letter_width)
  }

  (hundredths * size).ceil_div(100)
}

// Returns the style, made smaller if the words wouldn't fit on one line.
pub fn Style.fitted(self, words: Str, max_width: Int) -> Style {
  Style { ..self, size: min(@size, 100 * max_width / width(words, 100, @weight)) }
}

// In hundredths of the font's size.
table letter_width(letter: u8) -> Int {
  '\'' or 'i' or 'j' or 'l' => 28
  ' ' or '.' or ','         => 32
  '!' or 'f' or 'r' or 't'  => 42
  'c' or 's' or 'z'         => 56
  'm' or 'M' or 'W'         => 99
  'w' or 'A'..='Z'          => 82
  else                      => 64
}

table bold_letter_width(letter: u8) -> Int {
  '\'' or 'i' or 'j' or 'l' or ' '       => 35
  '!' or '-' or 'f' or 'r' or 't'        => 50
  'c' or 's' or 'z'                      => 60
  'a' or 'e' or 'k' or 'o' or 'v' or 'y' => 69
  'E' or 'F' or 'L' or 'T'               => 69
  'w' or 'M'                             => 100
  'm' or 'W'                             => 111
  'A'..='Z'                              => 86
  else                                   => 72
}

// Splits words into two lines, at the space that makes them most even.
pub fn halves(words: Str) -> (Str, Str) {
  spaces = List.filled_by(words.size, at => at).filter(at => words[at] == ' ')
  middle = spaces.min_by(at => max(width(words[..at], 100), width(words[at + 1..], 100)))
    else panic("there are two words or more")
  (words[..middle], words[middle + 1..])
}

expect halves("WWW i i i") == ("WWW", "i i i")

pub fn line(words: Str, x: Int, baseline: Int, style: Style) -> Html {
  """
    <text x="{x}" y="{baseline}" font-size="{style.size}" font-weight="{style.weight.name}" text-anchor="{style.anchor.name}" fill="{style.color}">{words}</text>

    """
}

// Draws a paragraph below `top`, and moves `top` down past it.
pub fn paragraph(words: Str, x: Int, edit top: Int, max_width: Int, style: Style) -> Html {
  var lines = List<Html>()
  for row in wrapping.at_spaces(words, F64(max_width), word => F64(width(word, style.size))) {
    lines.push(line(row, x, top + style.size, style))
    top += style.size * 7 / 5
  }

  top += style.size / 2
  "<g class=\"paragraph\">\n{lines}</g>\n"
}

test "a paragraph wraps, and takes more room when it does" {
  var top = 0
  drawn = paragraph("one two six", 0, edit top, 45, Style { size: 10 }).text()
  expect drawn.contains(">one two<") and drawn.contains(">six<") and top == 33
}
