// Makes up parties and conditions at random, with no thought for whether they make a good riddle.
//
// A number has to make the same riddle in every release. So keep to `below`, `float` and `sample`,
// whose results `random` promises not to change. It doesn't promise that of `between` or `chance`.
import random { Rng }
import ./riddle { Condition, Party, Walker }

pub type PartySize = Int where 4 <= it <= 8

// A party takes at most one name from a row, so that an attempt can name any walker by their
// initial.
pub const names: List<List<Text>> = [
  ["Ada", "Amir", "Anya"],
  ["Bea", "Ben", "Bruno"],
  ["Cleo", "Carlos", "Chen"],
  ["Dev", "Dora", "Diego"],
  ["Eli", "Esme", "Emeka"],
  ["Finn", "Farah", "Freya"],
  ["Gus", "Greta", "Gita"],
  ["Hana", "Hugo", "Hal"],
  ["Jo", "Jamal", "Juno"],
  ["Kai", "Kofi", "Kit"],
  ["Lena", "Leo", "Lulu"],
  ["Max", "Mina", "Milo"],
  ["Nia", "Ned", "Noor"],
  ["Otto", "Omar", "Olive"],
  ["Pia", "Pablo", "Priya"],
  ["Rosa", "Ravi", "Rex"],
  ["Sam", "Suki", "Sven"],
  ["Tess", "Theo", "Tariq"],
  ["Vera", "Vik", "Val"],
  ["Zoe", "Zed", "Zara"],
]

// Which load limits a draft has.
pub type Bridge = counts_people | counts_kilos | counts_both

// The times are small enough to add up by a campfire, and no two walkers share a time or an
// initial.
pub spec fn suits_a_campfire(walkers: [Walker]) -> Bool {
  (every walker in walkers { 1 <= walker.minutes <= 20 })
    and walkers.all_distinct(walker => walker.minutes)
    and walkers.all_distinct(walker => walker.name.get(0))
}

// A rule about companions has to name different people, who are all in the party.
pub spec fn makes_sense(condition: Condition, party_size: Int) -> Bool {
  match condition {
    :max_people(_) | :max_kilos(_) => true
    :never_alone_together(a, b) => a < b < party_size
    :never_without(a, b, minder) =>
      a < b < party_size and minder < party_size and minder != a and minder != b
    :on_every_trip_back(_) | :alone_on_every_trip_back(_) => false
  }
}

// Returns the walkers in order, the fastest first.
pub fn party(edit rng: Rng, size: PartySize) -> Party {
  claim result.size == size
  claim suits_a_campfire(result)
  claim every at in 1..result.size { result[at - 1].minutes <= result[at].minutes }

  quick = rng.sample([1, 2, 3, 4, 5], 2)
  others = List.filled_by(18, i => 3 + i).filter(time => not quick.has(time))
  picked = quick + rng.sample(others, size - 2)
  prove picked.all_distinct(time => time)
  spec unsorted = picked
  times = picked.sorted()
  proof permutation_distinct(times, unsorted, time => time)

  prove every row in names {
    every name in row { name.get(0) == row[0].get(0) }
  }

  rows = rng.sample(names, size)
  prove rows.all_distinct(row => row[0].get(0))
  var walkers = List<Walker>()
  for member, row in rows {
    invariant walkers.size == member
    invariant every at, walker in walkers {
      walker.minutes == times[at] and walker.name.get(0) == rows[at][0].get(0)
    }

    name = row[rng.below(row.size)]

    // Drawing this from `rng` would shift every later draw, and so change each number's riddle.
    looks = name.bytes.sum(letter => Int(letter))
    walkers.push(Walker { name, minutes: times[member], kilos: 30 + 5 * rng.below(11), looks })
  }

  walkers
}

// Returns the bridge's load limits, and then up to three pairs of awkward companions.
pub fn conditions(edit rng: Rng, walkers: Party, bridge: Bridge) -> List<Condition> {
  require walkers.size >= 3
  claim every condition in result { makes_sense(condition, walkers.size) }

  // A limit near what the heaviest and the lightest weigh together rules out some groups, not all.
  kilos = walkers.map(walker => Int(walker.kilos)).sorted()
  kilo_limit = kilos[kilos.size - 1] + kilos[0] - 10 + 5 * rng.below(11)
  people_limit = if rng.below(9) < walkers.size - 3 { 3 } else { 2 }
  var drawn: List<Condition> = match bridge {
    :counts_people => [:max_people(people_limit)]
    :counts_kilos => [:max_kilos(kilo_limit)]
    :counts_both => [:max_people(people_limit), :max_kilos(kilo_limit)]
  }

  var pairs = Set<(Int, Int)>()
  for _ in 0..3 {
    trio = rng.sample(List.filled_by(walkers.size, member => member), 3)
    (a, b) = (min(trio[0], trio[1]), max(trio[0], trio[1]))
    if pairs.has((a, b)) { continue }
    pairs.add((a, b))
    drawn.push(
      if rng.float() < 0.5 {
        :never_alone_together(a, b)
      } else {
        :never_without(a, b, minder: trio[2])
      }
    )
  }

  drawn
}
