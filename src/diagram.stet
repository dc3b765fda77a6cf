// Reads a diagram, which has one statement on each line:
//
//     gain K
//     input target
//     block drive = K / (s (s + 1)) <- target - sensor
//     block sensor = 1 / (0.1 s + 1) <- drive
import scan { Scanner }
import ./formula
import ./transfer { Transfer }

pub data Diagram { gain: Text, blocks: List<Block> }

// A block's input is the sum of its wires. Wires from outside the diagram aren't kept, since they
// have no bearing on stability.
pub data Block { name: Text, transfer: Transfer, wires: List<Wire> }

// `source` is the position of a block in the diagram.
pub data Wire { source: Size, sign: Sign }
pub type Sign = Int where it == 1 or it == -1

pub type Mistake = at(line: Int, column: Int, message: Text) | no_blocks

pub Mistake is Shown {
  fn text(self) -> Text {
    match self {
      :at(line, column, message) => "line {line}, column {column}: {message}"
      :no_blocks => "the diagram has no blocks"
    }
  }
}

// A wire may name a block that comes later, so wires are connected once every line has been read.
type Draft {
  gain: Text? = none,
  signals: Map<Text, Signal> = Map(),
  blocks: List<Block> = [],
  loose_wires: List<LooseWire> = [],
}

type Signal = outside | output_of(block: Size)
type LooseWire { source: Text, sign: Sign, block: Size, line: Int, column: Int }

pub fn parse(text: Str) -> Diagram {
  var draft = Draft {}
  for index, line in with_plain_line_ends(text).lines() {
    var input = scan.new(line, scan.Comments { line: "#" })
    if input.skip_to_token() is none { continue }
    draft.read_statement(edit input, index + 1) catch e {
      fail match e {
        scan.ParseError(error) => Mistake.at(index + 1, error.column, error.message)
        TooDeep(_) => Mistake.at(index + 1, column_of(input), "this is nested too deeply")
      }
    }
  }

  draft.connect()
}

// An editor may show a new line after any of these, so a comment mustn't run on past one.
const line_ends: List<Text> = ["\r\n", "\r", "\u{B}", "\u{C}", "\u{85}", "\u{2028}", "\u{2029}"]

fn with_plain_line_ends(take text: Text) -> Text {
  for end in line_ends { text = text.replace(end, "\n") }
  text
}

fn Draft.read_statement(edit self, edit input: Scanner, line: Int) {
  start = input.offset()
  match (formula.read_name(edit input) else "") {
    "gain" => @read_gain(edit input)
    "input" => { _ = @declare(edit input, :outside) }
    "block" => @read_block(edit input, line)
    else => fail input.error_at(start, "a line begins with gain, input or block")
  }

  input.expect_end()
}

fn Draft.read_gain(edit self, edit input: Scanner) {
  (name, start) = expect_name(edit input)
  if @gain is some(first) {
    fail input.error_at(start, "there's already a gain, {first}")
  }

  if not formula.can_name_gain(name) { fail input.error_at(start, "a gain can't be named {name}") }
  @gain = name
}

fn Draft.read_block(edit self, edit input: Scanner, line: Int) {
  gain = copy @gain else fail input.error_at(0, "name the gain before any block, as in: gain K")
  block = @blocks.size
  name = @declare(edit input, :output_of(block))
  input.expect_token("=")
  transfer = formula.read(edit input, gain)
  if not input.eat_token("<-") {
    fail input.error("expected an operator, or <- and the block's input")
  }

  @blocks.push(Block { name, transfer, wires: [] })

  var sign: Sign = read_sign(edit input) else 1
  loop {
    (source, start) = expect_name(edit input)
    column = scan.position(input.text, start).column
    @loose_wires.push(LooseWire { source, sign, block, line, column })
    sign = read_sign(edit input) else return
  }
}

// Reads the name of a new signal.
fn Draft.declare(edit self, edit input: Scanner, signal: Signal) -> Text {
  (name, start) = expect_name(edit input)
  if @signals.has(name) {
    fail input.error_at(start, "the name {name} is already in use")
  }

  @signals[name] = signal
  name
}

fn Draft.connect(self) -> Diagram {
  if @blocks.is_empty() { fail Mistake.no_blocks }
  var blocks = copy @blocks
  for wire in @loose_wires {
    signal = @signals.get(wire.source)
      else fail Mistake.at(wire.line, wire.column, "no block or input is named {wire.source}")

    if signal is :output_of(source) {
      blocks[wire.block].wires.push(Wire { source, sign: wire.sign })
    }
  }

  Diagram { gain: @gain else panic("a block comes after the gain"), blocks }
}

// Returns the name, and where it starts.
fn expect_name(edit input: Scanner) -> (Text, Size) {
  _ = input.skip_to_token()
  start = input.offset()
  (formula.read_name(edit input) else fail input.error("expected a name"), start)
}

fn read_sign(edit input: Scanner) -> Sign? {
  if input.eat_token("+") { 1 } else if input.eat_token("-") { -1 } else { none }
}

fn column_of(input: Scanner) -> Int { scan.position(input.text, input.offset()).column }
