// Draws the gorge and its bridge, seen from the side, with the camp on the right.
import markup
import ./figure { Spot }
import ./lettering { ink }

const sag = 16          // How far the middle of the bridge hangs below its ends.
const rail = 30         // The height of the handrail.
const grass_depth = 26  // How far the grass reaches behind the bridge, and in front of it.

// The bridge runs from `left` to `right`, and its ends are at the height `ground`.
pub data Gorge { width: Int, height: Int, left: Int, right: Int, ground: Int } where left < right

pub table Sky | top: Str  | bottom: Str | hills: Str | grass: Str | rock: Str {
  dusk        | "#b9b4ec" | "#ffdcae"   | "#b39bc8"  | "#8fbf6a"  | "#6d5560"
  night       | "#1d2150" | "#51488f"   | "#353268"  | "#5c8c58"  | "#43364a"
}

// A page has to include these once.
pub fn gradients() -> Html { Html.join(Sky.all.map(gradient)) }

fn gradient(sky: Sky) -> Html {
  """
    <linearGradient id="{sky.name}" x2="0" y2="1"><stop stop-color="{sky.top}"/><stop offset="0.7" stop-color="{sky.bottom}"/></linearGradient>

    """
}

// Returns the point on the planks at this distance from the left of the picture.
pub fn Gorge.deck(self, x: Int) -> Spot {
  span = @right - @left
  Spot { x, y: @ground + 4 * sag * (x - @left) * (@right - x) / (span * span) }
}

// `heavens` goes in front of the sky and behind the hills.
pub fn Gorge.draw(self, sky: Sky, heavens: Html) -> Html {
  """
    <rect width="{@width}" height="{@height}" fill="url(#{sky.name})"/>
    {heavens}<path d="{@skyline()}" fill="{sky.hills}"/>
    <path d="M{@left - 20} {@height}V{@height - 14}H{@right + 20}V{@height}Z" fill="#5aa7d6"/>
    {@cliff(sky, 0, @left, 1)}{@cliff(sky, @width, @right, -1)}{@bridge()}
    """
}

fn Gorge.skyline(self) -> Text {
  peaks = [62, 38, 80, 46, 30, 70, 44, 88, 40, 58, 34]
  var path = "M0 {@height}"
  for at, peak in peaks {
    path.add("L{@width * at / (peaks.size - 1)} {@ground - peak}")
  }

  "{path}V{@height}Z"
}

// The cliff runs from the side of the picture to its edge, which is to the right if `facing` is 1.
fn Gorge.cliff(self, sky: Sky, side: Int, edge: Int, facing: Int) -> Html {
  back = @ground - grass_depth
  front = @ground + grass_depth
  """
    <path d="M{side} {@ground}H{edge + 4 * facing}V{front}l{-9 * facing} 12l{7 * facing} 9L{edge - 12 * facing} {@height}H{side}Z" fill="{sky.rock}"/>
    <path d="M{side} {back}H{edge - 14 * facing}Q{edge + 12 * facing} {@ground} {edge + 4 * facing} {front}H{side}Z" fill="{sky.grass}"/>

    """
}

fn Gorge.bridge(self) -> Html {
  curve = "q{(@right - @left) / 2} {2 * sag} {@right - @left} 0"
  var hangers = ""
  for at in 1..8 {
    foot = @deck(@left + (@right - @left) * at / 8)
    hangers.add("M{foot.x} {foot.y}v{-rail}")
  }

  """
    <g fill="none" stroke="#5b3d24">
    <path d="M{@left} {@ground - rail}{curve}{hangers}" stroke-width="1.3"/>
    <path d="M{@left} {@ground + 3}{curve}" stroke-width="7"/>
    <path d="M{@left} {@ground + 2}{curve}" stroke="#d9a765" stroke-width="5" stroke-dasharray="8 2" stroke-linecap="butt"/>
    <path d="M{@left} {@ground + 5}v{-rail - 10}M{@right} {@ground + 5}v{-rail - 10}" stroke-width="5"/>
    </g>

    """
}

pub fn sun(center: Spot, radius: Int) -> Html {
  "<circle cx=\"{center.x}\" cy=\"{center.y}\" r=\"{radius}\" fill=\"#fff3c4\"/>\n"
}

pub fn tent(foot: Spot) -> Html {
  """
    <g transform="translate({foot.x} {foot.y})" stroke="{ink}" stroke-width="1.4">
    <path d="M-26 0L0 -38L26 0Z" fill="#f4ead2"/><path d="M-8 0L0 -24L8 0Z" fill="#7a4b2a"/>
    <path d="M0 -38V-52L13 -48L0 -44" fill="#d63d3d"/>
    </g>

    """
}

pub fn stars(width: Int) -> Html {
  // The multipliers only scatter them.
  var dots = ""
  for at in 1..30 { dots.add("M{at * 167 % width} {44 + at * at * 37 % 70}h0.1") }
  "<path d=\"{dots}\" stroke=\"#fff3c4\" stroke-width=\"2.4\"/>\n"
}

pub fn fire(foot: Spot) -> Html {
  """
    <g transform="translate({foot.x} {foot.y})">
    <circle cy="-14" r="34" fill="#ffb347" opacity="0.25"/>
    <path d="M-14 0L14 -6M-14 -6L14 0" stroke="#5b3d24" stroke-width="5"/>
    <path d="M0 -4Q-19 -8 -8 -26Q-5 -20 -3 -22Q-5 -30 2 -37Q3 -28 9 -22Q18 -7 0 -4Z" fill="#f2682c"/>
    <path d="M0 -5Q-9 -9 1 -22Q9 -9 0 -5Z" fill="#ffe066"/>
    </g>

    """
}
