// Draws an answer as a comic strip, with a panel for each crossing and one for the campfire.
import markup
import ./banter { Quip }
import ./figure { Pose, Spot }
import ./group { Group, Member }
import ./lettering { Style, ink }
import ./puzzle { Puzzle }
import ./riddle { Party, Position }
import ./scenery { Gorge }

pub const panel_width = 450
pub const panel_height = 260

const gorge = Gorge { width: panel_width, height: panel_height, left: 148, right: 302, ground: 186 }
const middle = panel_width / 2
const caption_height = 34
const caption_width = panel_width - 24
const min_caption_size = 11
const scale = 0.75
const elbow_room = 31  // From the middle of one scout to the next.

// There's a caption for each crossing.
pub fn panels(puzzle: Puzzle, captions: [Text]) -> List<Html> {
  quips = banter.quips(puzzle)
  var drawn = List<Html>(), position = Position {}, elapsed = 0
  for at, crossing in puzzle.answer.crossings {
    elapsed += riddle.pace(puzzle.party, crossing)

    // The sun sets as the time runs out.
    sun = scenery.sun(Spot { x: 385, y: 72 + 70 * elapsed / puzzle.answer.minutes }, 22)
    scene: Html = "{gorge.draw(:dusk, sun)}{under_way(puzzle.party, position, crossing, quips[at])}"
    drawn.push(framed(scene, "{at + 1}. {captions[at]}", "Total: {elapsed} min"))
    position = position.after(crossing)
  }

  drawn.push(
    framed(campfire(puzzle.party, position), "Everyone is across!", "Total: {elapsed} min")
  )
  drawn
}

// Where each of some scouts stands, from the back of the picture to the front.
type Places = Map<Member, Spot>

// Shows a crossing halfway over, with everyone else waiting on their bank.
fn under_way(party: Party, from: Position, crossing: Group, quip: Quip?) -> Html {
  facing = if from.is_rope_across { -1 } else { 1 }
  near = crowd(from.bank(party, is_far: false) & ~crossing, 70, quip?.speaker)
  far = crowd(from.bank(party, is_far: true) & ~crossing, panel_width - 70, quip?.speaker)
  team = single_file(crossing, facing)
  var parts: List<Html> = [
    scouts(party, near, :standing),
    scouts(party, far, :standing),
    scouts(party, team, if facing > 0 { :walking_right } else { :walking_left }),
    rope(team, facing),
    arrow(facing),
  ]

  if quip is some(said) {
    feet = near.get(said.speaker) else far.get(said.speaker) else team[said.speaker]
    parts.push(bubble(said.words, Spot { x: feet.x, y: feet.y - 57 }))
  }

  Html.join(parts)
}

fn scouts(party: Party, places: Places, pose: Pose) -> Html {
  Html.join(places.map((member, spot) => figure.scout(party, member, spot, scale, pose)))
}

// Up to four stand in a row, and more than that in two. A speaker stands in the back row, so that
// their bubble doesn't cover anyone.
fn crowd(bank: Group, center: Int, speaker: Member?) -> Places {
  var members = group.members(bank)
  if members.size <= 4 {
    return row(members, Spot { x: center, y: gorge.ground + 10 })
  }

  members.sort_by(member => member != speaker)
  var places = row(members[..members.size / 2], Spot { x: center, y: gorge.ground - 21 })
  for member, spot in row(members[members.size / 2..], Spot { x: center, y: gorge.ground + 23 }) {
    places[member] = spot
  }

  places
}

fn row(members: [Member], center: Spot) -> Places {
  var places = Places()
  for at, member in members {
    places[member] = Spot { ..center, x: center.x + elbow_room * (2 * at + 1 - members.size) / 2 }
  }

  places
}

// They walk in the party's order, which puts the slowest at the back.
fn single_file(crossing: Group, facing: Int) -> Places {
  members = group.members(crossing)
  spacing = min(44, (gorge.right - gorge.left - 10) / members.size)
  var places = Places()
  for at, member in members {
    places[member] = gorge.deck(middle - facing * spacing * (2 * at + 1 - members.size) / 2)
  }

  places
}

fn rope(team: Places, facing: Int) -> Html {
  waists = team.map((_, feet) => Spot { x: feet.x, y: feet.y - 11 })
  if waists is [alone] {
    figure.coil(Spot { x: alone.x + 21 * facing, y: alone.y - 6 })
  } else {
    figure.tether(waists)
  }
}

// Draws a speech bubble whose tail ends at `tip`, and keeps it inside the panel.
fn bubble(words: Str, tip: Spot) -> Html {
  style = Style { size: 15, anchor: :middle }.fitted(words, panel_width - 2 * 6 - 18)
  width = lettering.width(words, style.size) + 18
  left = (tip.x - width / 2).clamp(6, panel_width - 6 - width)
  bottom = min(tip.y - 22, gorge.ground - 76)  // This clears the hats in a back row.
  tail = (tip.x + 4).clamp(left + 10, left + width - 24)
  text = lettering.line(words, left + width / 2, bottom - 10, style)
  """
    <g fill="#fff" stroke="{ink}" stroke-width="1.5">
    <rect x="{left}" y="{bottom - 30}" width="{width}" height="30" rx="11"/>
    <path d="M{tail} {bottom - 1}L{tip.x} {tip.y}L{tail + 14} {bottom - 1}"/>
    </g>
    {text}
    """
}

fn arrow(facing: Int) -> Html {
  """
    <path class="arrow" d="M{middle - 30 * facing} 222h{42 * facing}v-7l{18 * facing} 11l{-18 * facing} 11v-7h{-42 * facing}Z" fill="#fff" stroke="{ink}" stroke-width="1.5"/>

    """
}

fn campfire(party: Party, end: Position) -> Html {
  camp = Gorge { ..gorge, left: 30, right: 130 }
  members = group.members(end.far_bank)
  half = members.size / 2
  Html.join([
    camp.draw(:night, scenery.stars(panel_width)),
    scenery.tent(Spot { x: 412, y: camp.ground - 24 }),
    scenery.fire(Spot { x: 292, y: camp.ground + 18 }),
    scouts(party, row(members[..half], Spot { x: 206, y: camp.ground + 12 }), :cheering),
    scouts(party, row(members[half..], Spot { x: 378, y: camp.ground + 12 }), :cheering),
  ])
}

// A caption with many names is set smaller, and takes two lines if one would be too small to read.
fn caption_lines(caption: Str) -> Html {
  one_line = Style { size: 16 }.fitted(caption, caption_width)
  if one_line.size >= min_caption_size { return lettering.line(caption, 12, 23, one_line) }

  (upper, lower) = lettering.halves(caption)
  style = Style { size: 13 }.fitted(upper, caption_width).fitted(lower, caption_width)
  "{lettering.line(upper, 12, 15, style)}{lettering.line(lower, 12, 29, style)}"
}

fn framed(scene: Html, caption: Str, clock: Str) -> Html {
  heading = caption_lines(caption)
  total = lettering.line(clock, panel_width - 12, panel_height - 16, Style {
    size: 16,
    color: "#fff",
    weight: :bold,
    anchor: :end,
  })

  """
    {scene}<rect width="{panel_width}" height="{caption_height}" fill="#fff6d6" stroke="{ink}" stroke-width="1.5"/>
    {heading}{total}<rect width="{panel_width}" height="{panel_height}" fill="none" stroke="{ink}" stroke-width="3"/>

    """
}
