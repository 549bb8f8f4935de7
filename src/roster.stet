// Reads the names that a leader gives the scouts, such as "Priya, Tom, Wen, Leo".
import ./draft { PartySize }

const max_name_size = 12

pub type Mistake =
  | wrong_count(Int)
  | not_a_name(Text)
  | reserved(Text)
  | repeated(Text)
  | size_differs(walkers: Int, names: Int)

pub data Unusable { mistakes: List<Mistake> }

// Returns the names as they were typed, or fails with all of the list's mistakes.
pub fn parse(text: Str) -> List<Text> {
  claim if succeeds { 4 <= result.size <= 8 }

  // No scout can be mistaken for another, or for the word between two names.
  claim if succeeds {
    every at, name in result {
      not name.equals_no_case_ascii("and")
        and every other in result[..at] { not name.equals_no_case_ascii(other) }
    }
  }

  names = text.split(',').map(piece => Text(piece.trim()))
  var mistakes = List<Mistake>()
  if PartySize.of(names.size) is none { mistakes.push(:wrong_count(names.size)) }
  for at, name in names {
    if mistake_in(name, earlier: names[..at]) is some(mistake) { mistakes.push(mistake) }
  }

  if not mistakes.is_empty() { fail Unusable { mistakes } }
  names
}

// Fails unless there are as many names as `--walkers` says.
pub fn check_size(names: [Text], walkers: PartySize) {
  if names.size != walkers {
    fail Unusable { mistakes: [:size_differs(walkers, names.size)] }
  }
}

// An attempt ignores case and skips "and", and it has to be able to name each scout.
fn mistake_in(name: Str, earlier: [Text]) -> Mistake? {
  if not is_name(name) { return :not_a_name(name) }
  if name.equals_no_case_ascii("and") { return :reserved(name) }
  if earlier.any(other => name.equals_no_case_ascii(other)) { return :repeated(name) }
  none
}

fn is_name(word: Str) -> Bool {
  1 <= word.size <= max_name_size
    and word[0].is_letter()
    and word.bytes.all(byte => byte.is_letter() or byte is '-' | '\'')
}

pub Mistake is Shown {
  fn text(self) -> Text {
    match self {
      :wrong_count(count) => "--names needs 4 to 8 names with commas between them, and has {count}"
      :not_a_name(name) =>
        "in --names, \"{name}\" isn't a name, which has 1 to {max_name_size} characters: a letter "
          + "from A to Z, then such letters, hyphens or apostrophes (')"
      :reserved(name) => "in --names, \"{name}\" can't be a name, since that word joins names"
      :repeated(name) => "in --names, \"{name}\" is already another scout's name"
      :size_differs(walkers, names) => "--walkers is {walkers}, but --names has {names} names"
    }
  }
}
