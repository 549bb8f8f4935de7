// Lays out the page, as an SVG file.
import markup
import ./comic { panel_height, panel_width }
import ./figure { Spot }
import ./lettering { Style, ink }
import ./puzzle { Puzzle }
import ./scenery { Gorge }
import ./story { Story }

const page_width = 1000
const margin = 40
const column = page_width - 2 * margin
const gutter = column - 2 * panel_width
const accent = "#a8322d"
const faint = "#655c78"
const label = Style { size: 15, color: "#fff", anchor: :middle }
const name_label = Style { ..label, size: 17, weight: :bold }
const spacing = 70  // From the middle of one scout in the banner to the next.

// How the banner sets out the party. Long names take two rows in turn, which doubles their room.
table Lineup | first_x: Int | name_width: Int | extra_height: Int {
  one_row    | 50           | spacing - 4     | 0
  two_rows   | 76           | 2 * spacing - 8 | 20
}

fn Lineup.of(names: [Text]) -> Lineup {
  fit = names.all(name => name_label.fitted(name, Lineup.one_row.name_width) == name_label)
  if fit { :one_row } else { :two_rows }
}

fn Lineup.banner_height(self) -> Int { 330 + @extra_height }

// The page grows downward, and `bottom` is where the next thing goes.
type Page { parts: List<Html> = [], bottom: Int = margin }

pub fn draw(puzzle: Puzzle, told: Story) -> Text uses nothing {
  var page = Page {}
  page.add_riddle(puzzle, told)
  page.add_fold()
  page.add_answer(puzzle, told)
  height = page.bottom + margin
  svg: Html = """
    <svg xmlns="http://www.w3.org/2000/svg" width="{page_width}" height="{height}" viewBox="0 0 {page_width} {height}" font-family="{lettering.font}" stroke-linecap="round" stroke-linejoin="round">
    <title>{told.heading.title}</title>
    <defs>{scenery.gradients()}</defs>
    <rect width="{page_width}" height="{height}" fill="#fffdf7"/>
    {page.parts}</svg>

    """
  svg.xml()
}

fn Page.add_riddle(edit self, puzzle: Puzzle, told: Story) {
  lineup = Lineup.of(puzzle.party.map(walker => walker.name))
  picture = banner(puzzle, told, lineup)
  @parts.push("<g transform=\"translate({margin} {@bottom})\">\n{picture}</g>\n")
  @bottom += lineup.banner_height() + 22
  for words in told.setting { @write(words, Style { size: 19 }) }
  for at, rule in told.rules {
    @parts.push(lettering.line("{at + 1}.", margin + 8, @bottom + 19, Style {
      size: 19,
      color: accent,
      weight: :bold,
    }))

    @write(rule, Style { size: 19 }, indent: 36)
  }

  @write(story.both_banks, Style { size: 19 })
  @bottom += 6
  @write(story.question, Style { size: 27, color: accent, weight: :bold })
}

fn Page.add_fold(edit self) {
  y = @bottom + 44
  @parts.push(lettering.line("Fold here to hide the answer", page_width / 2, y - 10, Style {
    size: 14,
    color: faint,
    anchor: :middle,
  }))

  @parts.push("<path d=\"M0 {y}H{page_width}\" stroke=\"{faint}\" stroke-dasharray=\"9 7\"/>\n")
  @bottom = y + 32
}

fn Page.add_answer(edit self, puzzle: Puzzle, told: Story) {
  @write(told.verdict, Style { size: 27, color: accent, weight: :bold })
  for pair in comic.panels(puzzle, told.steps).chunks(2) {
    for at, panel in pair {
      x = margin + at * (panel_width + gutter)
      @parts.push("<g class=\"panel\" transform=\"translate({x} {@bottom})\">\n{panel}</g>\n")
    }

    @bottom += panel_height + gutter
  }

  for remark in told.remarks { @write(remark, Style { size: 17 }) }
}

fn Page.write(edit self, words: Str, style: Style, indent: Int = 0) {
  drawn = lettering.paragraph(words, margin + indent, edit @bottom, column - indent, style)
  @parts.push(drawn)
}

// The party waits at the bridge, each above their name and figures.
fn banner(puzzle: Puzzle, told: Story, lineup: Lineup) -> Html {
  gorge = Gorge {
    width: column,
    height: lineup.banner_height(),
    left: lineup.first_x + 20 + spacing * puzzle.party.size,
    right: column - 100,
    ground: 226,
  }

  var parts: List<Html> = [
    gorge.draw(:dusk, scenery.sun(Spot { x: 790, y: 150 }, 46)),
    scenery.tent(Spot { x: column - 46, y: gorge.ground }),
    figure.coil(Spot { x: gorge.left - 26, y: gorge.ground + 8 }),
    lettering.line(told.heading.title, 26, 58, Style { size: 42, weight: :bold }),
    lettering.line(told.heading.label, 28, 86, Style { size: 16 }),
  ]

  for member, walker in puzzle.party {
    x = lineup.first_x + spacing * member
    parts.push(figure.scout(puzzle.party, member, Spot { x, y: gorge.ground + 14 }, 1.4, :standing))
    style = name_label.fitted(walker.name, lineup.name_width)
    parts.push(lettering.line(walker.name, x, 276 + (member % 2) * lineup.extra_height, style))
    parts.push(lettering.line("{walker.minutes} min", x, 296 + lineup.extra_height, label))
    if puzzle.has_kilo_limit() {
      parts.push(lettering.line("{walker.kilos} kg", x, 315 + lineup.extra_height, label))
    }
  }

  """
    {parts}<rect width="{column}" height="{gorge.height}" fill="none" stroke="{ink}" stroke-width="3"/>

    """
}
