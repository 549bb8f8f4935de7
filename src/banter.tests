import ./examples { classic, classic_puzzle, solve }
import ./samples { each_sheet }
import ./svg { Box, Element }
import ./viewer { name_of, reading_of, scouts_in }

test "the twist in the well-known riddle is pointed out, and nothing is said twice" {
  said = quips(classic_puzzle()).filter_map(quip => quip)
  expect said.has(Quip { speaker: 1, words: "Me? I'm not the fastest!" })
  expect said[4].words == "I can smell the campfire!"
  expect Set.of(said.map(quip => quip.words)).size == 5
}

test "a full load is remarked on, and a lighter one isn't" {
  puzzle = solve(classic(), [:max_kilos(130)])
  expect fitting(puzzle, Position {}, 0b1100)[0].words == "Exactly 130 kg. Don't sneeze!"
  expect fitting(puzzle, Position {}, 0b0011)[0].words == "Don't look down!"
}

test "a minder speaks up only from the bank where the pair are waiting" {
  expect wait_together(Position {}, 0b0001, [1, 2, 3])
  expect not wait_together(Position {}, 0b0010, [1, 2, 3])
  expect not wait_together(Position { far_bank: 0b1000 }, 0b0001, [1, 2, 3])
}

// Returns the scout at the tip of a panel's speech bubble, and what they say.
fn speech_in(panel: Element) -> (Text, Text)? {
  at = try panel.children.find_where(
    part => part.attributes.get("fill") == "#fff" and part.tag == "g"
  )
  (balloon, tail, words) =
    (panel.children[at].children[0], panel.children[at].children[1], panel.children[at + 1])
  scouts = panel.of_class("scout")
  expect balloon.box().holds(words.box())
  for part in [balloon, tail] {
    expect not scouts.any(scout => scout.box().overlaps(part.box()))
  }

  tip = tail.points[1]
  below_tip = Box { left: tip.x, top: tip.y, right: tip.x, bottom: tip.y + 10.0 }
  speakers = scouts.filter(scout => scout.box().overlaps(below_tip))
  expect speakers.size == 1
  (name_of(speakers[0]), words.text)
}

test "what a scout says is true of that scout and that crossing" {
  set_time_limit(120s)
  sheet = each_sheet()
  (reading, panels) = (reading_of(sheet), sheet.of_class("panel"))
  (riddle, schedule) = (reading.puzzle(), reading.schedule())
  expect speech_in(panels[0]) is not none
  for at, walkers in schedule {
    (speaker, words) = speech_in(panels[at]) else continue
    (is_crossing, is_back) = (walkers.has(speaker), at % 2 == 1)
    banks = [scouts_in(panels[at], :starting_bank), scouts_in(panels[at], :camp_bank)]
    is_true = match words.trim_suffix("!").words().list()[..] {
      ["Behave,", a, "and", b] => riddle.rules.has(:minded(a, b, speaker))
        and banks.any(bank => bank.has(a) and bank.has(b) and bank.has(speaker))
      ["Exactly", kilos, "kg.", ..] => {
        load = walkers.sum(name => riddle.kilos[name])
        is_crossing and kilos == "{load}" and riddle.rules.has(:load(load))
      }
      ["Me?", "I'm", "not", "the", "fastest"] =>
        is_crossing and is_back and riddle.minutes[speaker] != riddle.minutes.values().min()
      ["Slow", "down,", name] =>
        is_crossing and walkers.has(name) and riddle.minutes[name] < riddle.minutes[speaker]
      ["Yes,", "I'm", "going", "back", "too"] => is_crossing and is_back and walkers.size > 1
      ["Rope", "coming", "back"] => is_crossing and is_back
      ["I", "can", "smell", "the", "campfire"] => is_crossing and at == schedule.size - 1
      else => is_crossing
    }

    expect is_true
  }
}
