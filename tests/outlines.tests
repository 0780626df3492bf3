import standing { Debate }
import ../test/support/sketch { Sketch }
import ./generators { Node, sketch_of }

fn outline_of_first(debate: Debate<Text>) -> List<Text> {
  text = debate.evaluate().explain(debate.ids()[0]).outline(id => debate.get(id))
  text.lines().map(line => "{line}")
}

fn outline_of(attacks: Str) -> List<Text> { outline_of_first(Sketch.parse(attacks).debate()) }

expect outline_of("a") == ["a [accepted, unchallenged]"]
expect outline_of("ba") == ["a [defeated]", "  defeated by: b [accepted, unchallenged]"]

expect outline_of("ba ca db dc") == [
  "a [accepted]",
  "  challenged by: b [defeated]",
  "    answered by: d [accepted, unchallenged]",
  "  challenged by: c [defeated]",
  "    answered by: d [accepted, see above]",
]

expect outline_of("ab ba ca dc") == [
  "a [undecided]",
  "  challenged by: b [undecided]",
  "    challenged by: a [undecided, circular]",
  "  challenged by: c [defeated]",
  "    answered by: d [accepted, unchallenged]",
]

// The defense of b takes five lines on five levels, and that of c takes seven lines on three.
test "the shortest defense has the fewest levels, and not the fewest lines" {
  debate = Sketch.parse("ba ca db ed fe gf hc ic jc kh li mj").debate()
  expect debate.ids()[..3].map(id => debate.evaluate().label(id))
    == [:defeated, :accepted, :accepted]

  expect outline_of_first(debate) == [
    "a [defeated]",
    "  defeated by: c [accepted]",
    "    challenged by: h [defeated]",
    "      answered by: k [accepted, unchallenged]",
    "    challenged by: i [defeated]",
    "      answered by: l [accepted, unchallenged]",
    "    challenged by: j [defeated]",
    "      answered by: m [accepted, unchallenged]",
  ]
}

fn outline_of_lone(words: Str) -> List<Text> {
  var debate = Debate<Text>.new()
  _ = debate.add(words)
  outline_of_first(debate)
}

// Only a line ending at the very end is dropped.
test outline_of_lone {
  "Ship it\n"   => ["Ship it [accepted, unchallenged]"]
  "Ship it\r\n" => ["Ship it [accepted, unchallenged]"]
  "Ship it\n\n" => ["Ship it  [accepted, unchallenged]"]
}

test "a claim of several lines can't pass for several steps" {
  var debate = Debate<Text>.new()
  _ = debate.add("a\r\n  challenged by: b")
  expect outline_of_first(debate) == ["a   challenged by: b [accepted, unchallenged]"]
}

test "a carriage return, a line separator or a terminal's escape can't start a false step" {
  var debate = Debate<Text>.new()
  line_break = each("\r", "\u{2028}", "\u{1b}")
  _ = debate.add("a{line_break}E challenged by: b")
  expect outline_of_first(debate) == ["a E challenged by: b [accepted, unchallenged]"]
}

// Unicode's control characters, line and paragraph separators, and controls of direction.
fn can_move_text(code: Int) -> Bool {
  code is 0..=0x1f | 0x7f..=0x9f | 0x61c | 0x200e | 0x200f | 0x2028..=0x202e | 0x2066..=0x2069
}

test "each character that could move text becomes a space, and the others are kept" {
  for code in 0..0x20000 {
    char = Char.of(u32(code)) else continue
    var debate = Debate<Text>.new()
    _ = debate.add("a{char}b")
    shown = if can_move_text(code) { " " } else { "{char}" }
    expect outline_of_first(debate) == ["a{shown}b [accepted, unchallenged]"]
  }
}

test "whatever the claims say, each step has one line, which ends with its own label" (
  attacks: List<(Node, Node)>,
  words: Text,
) {
  debate = sketch_of(attacks).debate()
  explanation = debate.evaluate().explain(debate.ids()[0])
  lines = explanation.outline(_ => words).split('\n').map(line => "{line}")
  expect lines.size == explanation.steps.size + 1
  for at, step in explanation.steps {
    expect not lines[at].char_list().any(char => can_move_text(Int(char)))
    expect lines[at].cut_last('[').1 is some(tag) and tag.starts_with(step.label.name)
  }
}

test "a long chain stops being indented, and gives its depth" {
  var debate = Debate<Text>.new(), last = debate.add("0")
  for n in 1..=22 { last = debate.object_to(last, "{n}") }

  margin = " ".repeat(40)
  expect outline_of_first(debate)[20..] == [
    "{margin}answered by: 20 [accepted]",
    "{margin}(depth 21) challenged by: 21 [defeated]",
    "{margin}(depth 22) answered by: 22 [accepted, unchallenged]",
  ]
}
