// Its lines end in each way that a statement can: a comment, a name, a number, words and a bracket.
const lines: List<Text> = [
  "# A duel",
  "layers l",
  "numbers n",
  "words color",
  "piece a: n = 1",
  "piece b: color = red",
  "piece c",
  "effect dye in l on a: color += red",
  "remove piece c  # It fled.",
  "base b: color = (none)",
  "effect rally in l on all: n += count(color has red)",
  "show",
  "show a",
]

// Plays those lines, with this ending after one of them and LF after the others.
fn play_with_ending(ending: Str, after: Size) -> List<Text> {
  text = lines[..after + 1].join("\n") + ending + lines[after + 1..].join("\n")
  var scenario = Replay(), output = List<Text>()
  for line in text.split('\n') { output.append(scenario.play(line)) }
  output
}

test "any other line break is refused where it is, and never hides the statement after it" {
  at = each(0..lines.size - 1)
  line = at + 1
  column = lines[at].size + 1
  expect play_with_ending(each("\r", "\u{85}", "\u{2028}", "\u{2029}"), at) fails Mistake {
    line,
    column,
    message: "a line has to end with LF or CR LF",
  }
}

test "a CR beside an LF makes no difference" {
  at = each(0..lines.size)
  expect play_with_ending(each("\r\n", "\r\r\n", "\n\r"), at) == play_with_ending("\n", at)
}
