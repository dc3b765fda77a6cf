// Reads ranges back from a report, as its user would.
import ../helpers { Bracket }
import ../ratio { Ratio }

pub data PrintedRange { from: Bracket?, to: Bracket? }

pub fn ranges(stdout: Str, title: Str = "Stable ranges") -> List<PrintedRange> {
  section = stdout.cut_text(title).1 else panic("there's always this section")
  var found = List<PrintedRange>()
  for line in section.cut_text("\n\n").0.lines()[1..] {
    (from, to): (Str?, Str?) = match line.words().list() {
      ["none"] | ["no", "gain", "has", "enough", _] => continue
      ["every", "K"] => (none, none)
      ["K", ">", low] => (low, none)
      ["K", "<", high] => (none, high)
      [low, "<", "K", "<", high] => (low, high)
      else => panic("this isn't a range")
    }

    found.push(PrintedRange {
      from: from.map(name => bracket_of(name, stdout)),
      to: to.map(name => bracket_of(name, stdout)),
    })
  }

  found
}

fn bracket_of(name: Str, stdout: Str) -> Bracket {
  if Ratio.read(name) is some(exact) { return Bracket { low: exact, high: exact } }

  // A bracket is printed twice, as fractions and as decimals.
  brackets = stdout.lines().filter_map(line => {
    [low, "<", middle, "<", high] = line.words().list() else return none
    if middle != name { return none }
    Bracket { low: try Ratio.read(low), high: try Ratio.read(high) }
  })

  expect brackets.size == 2 and brackets[0] == brackets[1]
  brackets[0]
}

pub fn PrintedRange.holds(self, gain: Ratio) -> Bool {
  is_too_low = @from is some(end) and (gain.is_below(end.high) or gain == end.low)
  is_too_high = @to is some(end) and (end.low.is_below(gain) or gain == end.high)
  not is_too_low and not is_too_high
}

pub fn PrintedRange.ends(self) -> List<Bracket> { [@from, @to].filter_map(end => end) }

// Returns all the ranges' ends, and expects none to be wider than `width`.
pub fn tight_ends(found: [PrintedRange], width: Ratio) -> List<Bracket> {
  ends = found.flat_map(range => range.ends())
  for end in ends { expect not width.is_below(end.high.sub(end.low)) }
  ends
}

// Splits a report into the lines that `--places` added, and all the rest. An inequality has to be
// straight under a line of the same form, and any other under a range with two ends.
pub fn without_rounded(stdout: Str, places: Size) -> (List<Text>, Text) {
  var added = List<Text>(), rest = ""
  lines = stdout.lines()
  for at, line in lines {
    if not (line.starts_with("    ") and line.words().any(word => word is "K" | "narrow")) {
      rest.add("{line}\n")
      continue
    }

    added.push(line)
    (above, words) = (lines[at - 1].words().list(), line.words().list())
    if words[1] is "=" | "narrow" {
      expect above is [_, "<", "K", "<", _]
      continue
    }

    for position, word in words {
      if word is "K" | "<" | ">" {
        expect word == above[position]
      } else {
        expect word.cut('.').1?.size == if places > 0 { some(Int(places)) } else { none }
      }
    }
  }

  (added, rest)
}
