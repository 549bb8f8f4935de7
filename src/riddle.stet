// What a riddle is made of, and quick tests of whether a crossing is allowed. Each test claims to
// agree with the laws, which say the same things one walker at a time.
import ./group { Group, Member, has, max_walkers }
import ./laws

pub type Minutes = Int where 1 <= it <= 60
pub type Kilos = Int where 1 <= it <= 200

pub data Walker {
  name: Text,
  minutes: Minutes,
  kilos: Kilos,
  looks: Size = 0,  // Picks their skin color, which doesn't change when they're renamed.
}

// Returns the first letter of their name, as a capital.
pub fn Walker.initial(self) -> u8 { @name[0].upper_ascii() }

pub type Party = List<Walker> where 1 <= it.size <= max_walkers

pub type Condition =
  | max_people(Int)
  | max_kilos(Int)
  | never_alone_together(Member, Member)
  | never_without(Member, Member, minder: Member)
  | on_every_trip_back(Member)  // No riddle has these two. They describe the tempting plans.
  | alone_on_every_trip_back(Member)

// Where things stand between two crossings.
pub data Position { far_bank: Group = 0, is_rope_across: Bool = false }

pub fn Position.after(self, crossing: Group) -> Position {
  Position { far_bank: @far_bank ^ crossing, is_rope_across: not @is_rope_across }
}

// Returns those on the far bank, or if `is_far` is false, on the near one.
pub fn Position.bank(self, party: Party, is_far: Bool) -> Group {
  claim every member in 0..max_walkers {
    laws.has(result, member) == laws.is_on(party, @far_bank, is_far, member)
  }

  if is_far { @far_bank } else { group.first(party.size) & ~@far_bank }
}

// Returns how many minutes a crossing takes.
pub fn pace(party: Party, crossing: Group) -> Int {
  claim result == laws.pace(party, crossing)

  var slowest = 0
  for member, walker in party {
    if has(crossing, member) { slowest = max(slowest, walker.minutes) }
  }

  slowest
}

pub fn weight(party: Party, crossing: Group) -> Int {
  claim result == laws.weight(party, crossing)

  var total = 0
  for member, walker in party {
    if has(crossing, member) { total += walker.kilos }
  }

  total
}

pub fn may_cross(party: Party, conditions: [Condition], from: Position, crossing: Group) -> Bool {
  claim result == laws.may_cross(party, conditions, from, crossing)

  crossing != 0
    and crossing & ~from.bank(party, is_far: from.is_rope_across) == 0
    and conditions.all(condition => condition.allows(party, from, crossing))
}

pub fn Condition.allows(self, party: Party, from: Position, crossing: Group) -> Bool {
  claim result == laws.obeys(party, self, from, crossing)

  next = from.after(crossing)
  near = next.bank(party, is_far: false)
  far = next.bank(party, is_far: true)
  match self {
    :max_people(limit) => crossing.count_ones() <= limit
    :max_kilos(limit) => weight(party, crossing) <= limit
    :never_alone_together(a, b) => not is_just(near, a, b) and not is_just(far, a, b)
    :never_without(a, b, minder) => is_minded(near, a, b, minder) and is_minded(far, a, b, minder)
    :on_every_trip_back(member) => not from.is_rope_across or has(crossing, member)
    :alone_on_every_trip_back(member) => not from.is_rope_across or crossing == group.only(member)
  }
}

fn is_just(bank: Group, a: Member, b: Member) -> Bool {
  claim result == every member in 0..max_walkers {
    laws.has(bank, member) == (member == a or member == b)
  } by bits

  bank == group.only(a) | group.only(b)
}

fn is_minded(bank: Group, a: Member, b: Member, minder: Member) -> Bool {
  has(bank, minder) or not (has(bank, a) and has(bank, b))
}
