// Reads the schedule that a scout calls out, such as "Gita and Juno, g, M S".
import ./group { Group, Member }
import ./riddle { Party }

// Crossings are counted from 1.
pub type Mistake =
  | names_nobody(crossing: Int, word: Text)
  | names_several(crossing: Int, word: Text)
  | named_twice(crossing: Int, word: Text)
  | empty(crossing: Int)

pub data Unreadable { mistakes: List<Mistake> }

// Returns the crossings, whether or not they're allowed, or fails with all of the text's mistakes.
pub fn parse(party: Party, text: Str) -> List<Group> {
  claim if succeeds { not result.has(0) }

  if text.is_blank() { return [] }

  var crossings = List<Group>(), mistakes = List<Mistake>()
  for piece in text.split(',') {
    invariant not (mistakes.is_empty() and crossings.has(0))

    number = crossings.size + 1
    words = piece.words().filter(word => not word.equals_no_case_ascii("and"))
    if words.is_empty() { mistakes.push(:empty(number)) }

    var crossing: Group = 0
    for at, word in words {
      invariant if mistakes.is_empty() {
        not crossings.has(0) and not words.is_empty() and (at == 0 or crossing != 0)
      }

      match who_answers_to(party, word)[..] {
        [] => mistakes.push(:names_nobody(number, word))
        [member] if group.has(crossing, member) => mistakes.push(:named_twice(number, word))
        [member] => crossing |= group.only(member)
        else => mistakes.push(:names_several(number, word))
      }
    }

    crossings.push(crossing)
  }

  if not mistakes.is_empty() { fail Unreadable { mistakes } }
  crossings
}

// A whole name comes first, or a scout called T couldn't be named in a party with Tom.
fn who_answers_to(party: Party, word: Str) -> List<Member> {
  if party.find_where(walker => word.equals_no_case_ascii(walker.name)) is some(member) {
    return [member]
  }

  group.members(group.first(party.size))
    .filter(member => word.size == 1 and word[0].upper_ascii() == party[member].initial())
}

pub Mistake is Shown {
  fn text(self) -> Text {
    match self {
      :names_nobody(crossing, word) =>
        "in crossing {crossing}, \"{word}\" names nobody in the party"
      :names_several(crossing, word) =>
        "in crossing {crossing}, \"{word}\" is more than one walker's initial, so give the whole "
          + "name"
      :named_twice(crossing, word) =>
        "in crossing {crossing}, \"{word}\" names a walker a second time"
      :empty(crossing) => "crossing {crossing} is empty"
    }
  }
}
