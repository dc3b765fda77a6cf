const sample = """
  # A position loop
  gain Kp
  input target

  block vérin = Kp / (s (s + 1)) <- target - sensor_1  # the drive
  block sensor_1 = 1 / (0.1 s + 1) <- -vérin + sensor_1
  """

fn refusal(text: Str) -> Text {
  _ = parse(text) catch mistake { return "{mistake}" }
  panic("it was accepted")
}

test "wires connect blocks in either order" {
  diagram = parse(each(sample, "\u{FEFF}" + sample.replace("\n", "\r\n")))
  expect diagram.gain == "Kp"
  expect diagram.blocks.map(block => block.name) == ["vérin", "sensor_1"]
  expect diagram.blocks[0].wires == [Wire { source: 1, sign: -1 }]
  expect diagram.blocks[1].wires == [Wire { source: 0, sign: -1 }, Wire { source: 1, sign: 1 }]
}

// Everything after which Unicode says that a new line must begin.
table LineEnd  | written: Str {
  line_feed    | "\n"
  both         | "\r\n"
  lone_return  | "\r"
  vertical_tab | "\u{B}"
  form_feed    | "\u{C}"
  next_line    | "\u{85}"
  line         | "\u{2028}"
  paragraph    | "\u{2029}"
}

data Ending { end: LineEnd, has_comment: Bool }

test "each line counts, however the one before it ends" (endings: [Ending; 6]) {
  var text = ""
  for at, line in sample.lines() {
    ending = endings[at]
    text.add("{line}{if ending.has_comment { " # a note" } else { " " }}{ending.end.written}")
  }

  expect parse(text) == parse(sample)
  expect refusal(text + "blok").starts_with("line 7, column 1: ")
}

test "a mistake is named, with its place" {
  expect refusal(each("", "gain K\ninput r")) == "the diagram has no blocks"
  expect refusal("gain K\n  blok a") == "line 2, column 3: a line begins with gain, input or block"
  expect refusal("gain K\ngain L") == "line 2, column 6: there's already a gain, K"
  expect refusal("gain s") == "line 1, column 6: a gain can't be named s"
  expect refusal("block a = 1 <- a")
    == "line 1, column 1: name the gain before any block, as in: gain K"
  expect refusal("input a\ninput a") == "line 2, column 7: the name a is already in use"
  expect refusal("gain K\nblock a = 0,5 <- a")
    == "line 2, column 12: expected an operator, or <- and the block's input"
  expect refusal("gain K\nblock a = K <- a -") == "line 2, column 19: expected a name"
  expect refusal("gain K\nblock a = K <- a a").starts_with("line 2, column 18: ")
  expect refusal("gain K\nblock a = K <- a - b")
    == "line 2, column 20: no block or input is named b"
  expect refusal("gain K\nblock a = " + "(".repeat(600)).ends_with("this is nested too deeply")
}

test "a gain that would make 2e1s mean two things is refused" {
  expect refusal("gain e1s\nblock a = 2e1s <- a") == "line 1, column 6: a gain can't be named e1s"
}

test "damaged input is read or refused, and never panics" (position: u16, new_byte: u8?) {
  var bytes = copy sample.bytes
  index = Int(position) % bytes.size
  if new_byte is some(byte) { bytes[index] = byte } else { bytes.truncate(index) }
  _ = parse(bytes.utf8_lossy()) catch _ { return }
}
