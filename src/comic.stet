// Draws an answer as a comic strip, with a panel for each crossing and one for the campfire.
import markup
import ./figure { Pose, Spot }
import ./group { Group }
import ./lettering { Style, ink }
import ./puzzle { Puzzle }
import ./riddle { Party, Position }
import ./scenery { Gorge }

pub const panel_width = 450
pub const panel_height = 260

const gorge = Gorge { width: panel_width, height: panel_height, left: 148, right: 302, ground: 186 }
const middle = panel_width / 2
const caption_height = 34
const scale = 0.75
const elbow_room = 31  // From the middle of one scout to the next.

// There's a caption for each crossing.
pub fn panels(puzzle: Puzzle, captions: [Text]) -> List<Html> {
  var drawn = List<Html>(), position = Position {}, elapsed = 0
  for at, crossing in puzzle.answer.crossings {
    elapsed += riddle.pace(puzzle.party, crossing)

    // The sun sets as the time runs out.
    sun = scenery.sun(Spot { x: 385, y: 72 + 70 * elapsed / puzzle.answer.minutes }, 22)
    scene: Html = "{gorge.draw(:dusk, sun)}{under_way(puzzle.party, position, crossing)}"
    drawn.push(framed(scene, "{at + 1}. {captions[at]}", "Total: {elapsed} min"))
    position = position.after(crossing)
  }

  drawn.push(
    framed(campfire(puzzle.party, position), "Everyone is across!", "Total: {elapsed} min")
  )
  drawn
}

// Shows a crossing halfway over, with everyone else waiting on their bank.
fn under_way(party: Party, from: Position, crossing: Group) -> Html {
  near = crowd(party, from.bank(party, is_far: false) & ~crossing, 70, :standing)
  far = crowd(party, from.bank(party, is_far: true) & ~crossing, panel_width - 70, :standing)
  facing = if from.is_rope_across { -1 } else { 1 }
  "{near}{far}{roped_team(party, crossing, facing)}{arrow(facing)}"
}

// Up to four stand in a row, and more than that in two.
fn crowd(party: Party, bank: Group, center: Int, pose: Pose) -> Html {
  members = group.members(bank)
  if members.size <= 4 {
    return row(party, members, Spot { x: center, y: gorge.ground + 10 }, pose)
  }

  back = row(party, members[..members.size / 2], Spot { x: center, y: gorge.ground - 21 }, pose)
  front = row(party, members[members.size / 2..], Spot { x: center, y: gorge.ground + 23 }, pose)
  "{back}{front}"
}

fn row(party: Party, members: [group.Member], center: Spot, pose: Pose) -> Html {
  var scouts = List<Html>()
  for at, member in members {
    x = center.x + elbow_room * (2 * at + 1 - members.size) / 2
    scouts.push(figure.scout(party, member, Spot { x, y: center.y }, scale, pose))
  }

  Html.join(scouts)
}

// Returns where someone is on the bridge, counting from the front of a team of this size.
fn place_in_line(at: Int, team_size: Int, facing: Int) -> Spot {
  spacing = min(44, (gorge.right - gorge.left - 10) / team_size)
  gorge.deck(middle - facing * spacing * (2 * at + 1 - team_size) / 2)
}

// They walk in the party's order, which puts the slowest at the back.
fn roped_team(party: Party, crossing: Group, facing: Int) -> Html {
  members = group.members(crossing)
  pose: Pose = if facing > 0 { :walking_right } else { :walking_left }
  var scouts = List<Html>(), waists = List<Spot>()
  for at, member in members {
    feet = place_in_line(at, members.size, facing)
    scouts.push(figure.scout(party, member, feet, scale, pose))
    waists.push(Spot { x: feet.x, y: feet.y - 11 })
  }

  rope = if waists is [alone] {
    figure.coil(Spot { x: alone.x + 21 * facing, y: alone.y - 6 })
  } else {
    figure.tether(waists)
  }

  "{scouts}{rope}"
}

fn arrow(facing: Int) -> Html {
  """
    <path class="arrow" d="M{middle - 30 * facing} 222h{42 * facing}v-7l{18 * facing} 11l{-18 * facing} 11v-7h{-42 * facing}Z" fill="#fff" stroke="{ink}" stroke-width="1.5"/>

    """
}

fn campfire(party: Party, end: Position) -> Html {
  camp = Gorge { ..gorge, left: 30, right: 130 }
  members = group.members(end.far_bank)
  half = members.size / 2
  Html.join([
    camp.draw(:night, scenery.stars(panel_width)),
    scenery.tent(Spot { x: 412, y: camp.ground - 24 }),
    scenery.fire(Spot { x: 292, y: camp.ground + 18 }),
    row(party, members[..half], Spot { x: 206, y: camp.ground + 12 }, :cheering),
    row(party, members[half..], Spot { x: 378, y: camp.ground + 12 }, :cheering),
  ])
}

fn framed(scene: Html, caption: Str, clock: Str) -> Html {
  // A caption with many names is set smaller, so that it stays on one line.
  size = min(16, 100 * (panel_width - 24) / lettering.width(caption, 100))
  heading = lettering.line(caption, 12, 23, Style { size })
  total = lettering.line(clock, panel_width - 12, panel_height - 16, Style {
    size: 16,
    color: "#fff",
    weight: :bold,
    anchor: :end,
  })

  """
    {scene}<rect width="{panel_width}" height="{caption_height}" fill="#fff6d6" stroke="{ink}" stroke-width="1.5"/>
    {heading}{total}<rect width="{panel_width}" height="{panel_height}" fill="none" stroke="{ink}" stroke-width="3"/>

    """
}
