// Sets of walkers, such as those on one bank or those who cross together.

pub const max_walkers = 8

// A walker's place in the party.
pub type Member = Int where 0 <= it < max_walkers

// Bit i is set if member i is in the group.
pub type Group = u8

pub fn has(group: Group, member: Member) -> Bool { (group >> member) & 1 == 1 }

pub fn only(member: Member) -> Group {
  claim every other in 0..max_walkers { has(result, other) == (other == member) }

  u8(1) << member
}

// Returns the whole of a party of this size.
pub fn first(count: Int) -> Group {
  require 0 <= count <= max_walkers
  claim every member in 0..max_walkers { has(result, member) == (member < count) }

  u8((1 << count) - 1)
}

pub fn members(group: Group) -> List<Member> {
  claim every member: Member { result.has(member) == has(group, member) }

  var found = List<Member>()
  for member in 0..max_walkers {
    if has(group, member) { found.push(member) }
  }

  found
}

expect members(first(3)) == [0, 1, 2]
expect members(first(8)).size == 8
expect members(only(1) | only(7)) == [1, 7]
