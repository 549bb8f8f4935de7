// Draws the scouts. Each has a shirt of their own color, with a mark of their own on it.
import markup
import ./group { Member }
import ./lettering { Style, ink }
import ./riddle { Party }

const shirts: List<Text> = [
  "#d63d3d", "#1f6fc4", "#1e8449", "#8e44ad", "#b85c00", "#00808a", "#c2327f", "#566078",
]

const skins: List<Text> = ["#fbd9bd", "#e8b48a", "#c98a5b", "#a4693f", "#f3c7a0"]

const mark_style = Style { size: 17, color: "#fff", weight: :bold, anchor: :middle }
const mark_width = 22  // The room inside a shirt's outline.

const rope_color = "#ffd21f"

// The limbs are SVG paths, and `gaze` moves the face sideways.
pub table Pose  | legs: Str                          | arms: Str                        | gaze: Int {
  standing      | "M-5 -16V-1M5 -16V-1"              | "M-11 -36L-16 -22M11 -36L16 -22" | 0
  walking_right | "M-3 -16L-11 -2M3 -16L10 -9L9 -1"  | "M-11 -36L-18 -25M11 -36L19 -29" | 3
  walking_left  | "M3 -16L11 -2M-3 -16L-10 -9L-9 -1" | "M11 -36L18 -25M-11 -36L-19 -29" | -3
  cheering      | "M-4 -16L-8 -1M4 -16L8 -1"         | "M-11 -36L-19 -50M11 -36L19 -50" | 0
}

// Where a scout's feet are.
pub data Spot { x: Int, y: Int }

// At a scale of 1, a scout is 70 high and 40 wide.
pub fn scout(party: Party, member: Member, spot: Spot, scale: F64, pose: Pose) -> Html {
  name = party[member].name
  skin = skins[party[member].looks % skins.size]
  shirt = shirts[member]
  worn = mark(party, member)
  lettered = lettering.line(worn, 0, -20, mark_style.fitted(worn, mark_width))

  """
    <g class="scout" transform="translate({spot.x} {spot.y}) scale({scale})"><title>{name}</title>
    <path d="{pose.legs}" fill="none" stroke="{ink}" stroke-width="5"/>
    <path d="{pose.arms}" fill="none" stroke="{ink}" stroke-width="6"/>
    <path d="{pose.arms}" fill="none" stroke="{skin}" stroke-width="3.5"/>
    <g stroke="{ink}" stroke-width="1.4">
    <rect x="{-11 - 2 * pose.gaze}" y="-42" width="22" height="22" rx="5" fill="#8a6a43"/>
    <rect x="-12" y="-40" width="24" height="26" rx="6" fill="{shirt}"/>
    <circle cy="-50" r="11" fill="{skin}"/>
    <path d="M-16 -57H16M-10 -57L-6 -68Q0 -71 6 -68L10 -57Z" fill="{shirt}" stroke-width="2"/>
    </g>
    <path transform="translate({pose.gaze} 0)" d="M-4 -52v1M4 -52v1M-4 -46Q0 -42 4 -46" fill="none" stroke="{ink}" stroke-width="1.8"/>
    {lettered}</g>

    """
}

// Returns what's written on a scout's shirt. Those who share an initial are numbered in the party's
// order, which is from the fastest to the slowest.
fn mark(party: Party, member: Member) -> Text {
  initials = party.map(walker => walker.initial())
  initial = initials[member]
  if initials.count(other => other == initial) == 1 { return "{Char(initial)}" }
  "{Char(initial)}{initials[..member].count(other => other == initial) + 1}"
}

// Whatever the scouts are called, their shirts tell them apart without the help of color.
pub proof fn marks_differ(party: Party, first: Member, second: Member) {
  require first < second < party.size
  claim if mark(party, first) returns one and mark(party, second) returns other { one != other }
}

pub fn coil(center: Spot) -> Html {
  loops = "M-9 0a9 6 0 1 0 18 0a9 6 0 1 0 -18 0M-7 -4a8 5 0 1 0 16 0a8 5 0 1 0 -16 0M8 3q5 6 10 3"
  rope(center, loops)
}

// Draws the rope around each waist, and hanging between them.
pub fn tether(waists: [Spot]) -> Html {
  var path = ""
  for at, waist in waists {
    path.add("M{waist.x - 9} {waist.y}h18")
    if waists.get(at + 1) is some(next) {
      path.add("M{waist.x} {waist.y}Q{(waist.x + next.x) / 2} {waist.y + 9} {next.x} {next.y}")
    }
  }

  rope(Spot { x: 0, y: 0 }, path)
}

fn rope(origin: Spot, path: Str) -> Html {
  """
    <g class="rope" transform="translate({origin.x} {origin.y})" fill="none"><path d="{path}" stroke="{ink}" stroke-width="4.5"/><path d="{path}" stroke="{rope_color}" stroke-width="2.5"/></g>

    """
}
