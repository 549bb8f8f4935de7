import ./examples
import ./reader { Reading }

fn unnumbered(paragraph: Str) -> List<Text> {
  var sentences = List<Text>()
  for at, line in paragraph.lines() {
    sentences.push(line.strip_prefix("{at + 1}. ") else panic("lines are numbered in order"))
  }

  sentences
}

test "a reader who has only the text finds the same answer" (number: Int) {
  set_time_limit(120s)
  text = tell(number, inventor.invent(number, 4 + number.floor_mod(2))).text()
  [_, _, introductions, rules, _, _, verdict, steps, remarks] = text.split_text("\n\n")
      .list()[..] else {
    panic("the text has nine paragraphs")
  }

  Reading {
    introductions,
    rules: unnumbered(rules),
    verdict,
    steps: unnumbered(steps),
    remarks: remarks.lines().map(line => Text(line)),
  }.check()
}

test "steps agree in number" {
  expect step(examples.classic(), 0b0001, true) == "A goes back in 1 minute."
  expect step(examples.classic(), 0b0111, false) == "A, B and C cross in 5 minutes."
}
