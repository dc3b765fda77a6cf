// Which hidden factors a report lists, and which blocks it blames.
import server/scenarios { CommandResult, run_command }
import ../helpers { diagram_text }
import ../main { with_tool }
import ../model { Link, Sketch, Source }

const cancelled: Str = embed "../../examples/cancelled.txt"

test "an unstable factor that cancels is reported, and leaves no range" with scenarios {
  stdout = """
    Characteristic polynomial:
      s^2 + (K + 1) s - K - 2

    Hidden factors:
      s - 1 cancels between filter and mirror, and is NOT STABLE

    Stable ranges:
      none

    """
  with_tool(() => {
    expect run_command("", input: cancelled) == CommandResult { exit_code: 1, stdout }
    expect run_command("--at 1", input: cancelled).stdout.contains("s - 1 cancels between")
    expect run_command("", input: "gain K\nblock a = K (s + 1) / (s^2 + s) <- -a").stdout
      .contains("  s + 1 cancels inside a, and is stable\n")
    expect run_command("", input: "gain K\nblock a = (s - K) / (s - K) <- -a").stdout
      .contains("  s - K cancels inside a, and is NOT STABLE at some gains\n")
    expect run_command("", input: "gain K\ninput r\nblock a = K / s <- r").stdout
      .contains("  s is out of the gain's reach, and is NOT STABLE\n")
  })
}

test "a cancelled factor that holds the gain ends the range where it stops being stable"
    with scenarios {
  input = diagram_text(["a = 2 (s + K) / ((s + K) (s + 1)) <- r - a"])
  stdout = """
    Characteristic polynomial:
      s^2 + (K + 3) s + 3 K

    Hidden factors:
      s + K cancels inside a, and is NOT STABLE at some gains

    Stable ranges:
      K > 0

    Endpoints:
      at K = 0, a root reaches s = 0, so an error never dies away

    """
  with_tool(() => {
    expect run_command("", input: input) == CommandResult { stdout }
  })
}

test "a quotient in one block drops a pole that separate blocks keep" with scenarios {
  with_tool(() => {
    one = diagram_text(["a = K / (s - 1) / ((s + 2) / (s - 1)) <- r - a"])
    expect run_command("", input: one).stdout.contains("  s + K + 2\n\nStable ranges:\n  K > -2\n")
    two = diagram_text(["a = K / (s - 1) <- r - b", "b = (s - 1) / (s + 2) <- a"])
    expect run_command("", input: two).stdout
      .ends_with("  s - 1 cancels between b and a, and is NOT STABLE\n\nStable ranges:\n  none\n")
  })
}

test "a sum in one block drops a pole that separate blocks keep" with scenarios {
  with_tool(() => {
    one = diagram_text(["a = K (1 / (s - 1) + 2 / (s - 1)) <- -a"])
    expect run_command("", input: one).stdout
      .contains("  s + 3 K - 1\n\nStable ranges:\n  K > 1/3\n")
    two = diagram_text(["a = K / (s - 1) <- -a - b", "b = 2 K / (s - 1) <- -a - b"])
    expect run_command("", input: two).stdout.ends_with(
      "  s - 1 is out of the gain's reach, and is NOT STABLE\n\nStable ranges:\n  none\n"
    )
  })
}

test "a sound drive isn't blamed for a meter's pole" with scenarios {
  input = diagram_text([
    "amp = K <- r - motor - tacho",
    "motor = 1 / (s (s + 1)) <- amp",
    "tacho = 0.5 s <- motor",
    "meter = 1 / s <- r",
  ])
  stdout = """
    Characteristic polynomial:
      2 s^3 + (K + 2) s^2 + 2 K s

    Hidden factors:
      s is out of the gain's reach, and is NOT STABLE

    Stable ranges:
      none

    """
  with_tool(() => {
    expect run_command("", input: input) == CommandResult { exit_code: 1, stdout }
  })
}

test "a sound drive isn't blamed for what cancels in another" with scenarios {
  input = diagram_text([
    "amp = K <- r - motor - tacho",
    "motor = 1 / (s (s + 1)) <- amp",
    "tacho = 0.5 s <- motor",
    "washout = K s / (s + 2) <- r - tilt",
    "tilt = 1 / (s (s + 3)) <- washout",
  ])
  stdout = """
    Characteristic polynomial:
      2 s^5 + (K + 12) s^4 + (9 K + 22) s^3 + (K^2 + 18 K + 12) s^2 + (2 K^2 + 12 K) s

    Hidden factors:
      s cancels between washout and tilt, and is NOT STABLE

    Stable ranges:
      none

    """
  with_tool(() => {
    expect run_command("", input: input) == CommandResult { exit_code: 1, stdout }
  })
}

test "a zero cancels a pole in another group, but not one that feedback moves" with scenarios {
  input = diagram_text([
    "filter = (s - 1) / (s + 4) <- r",
    "drive = K / (s - 1) <- filter - drive",
    "mirror = 1 / (s - 1) <- drive",
  ])
  stdout = """
    Characteristic polynomial:
      s^3 + (K + 2) s^2 + (3 K - 7) s - 4 K + 4

    Hidden factors:
      s - 1 cancels between filter and mirror, and is NOT STABLE

    Stable ranges:
      none

    """
  with_tool(() => {
    expect run_command("", input: input) == CommandResult { exit_code: 1, stdout }
  })
}

test "a stable pole that feedback moves isn't listed either" with scenarios {
  input = diagram_text([
    "filter = (s + 1) / (s + 4) <- r",
    "drive = K / (s + 1) <- filter - drive",
    "gauge = 1 / (s + 1) <- r",
  ])
  stdout = """
    Characteristic polynomial:
      s^3 + (K + 6) s^2 + (5 K + 9) s + 4 K + 4

    Stable ranges:
      K > -1

    Endpoints:
      at K = -1, a root reaches s = 0, so an error never dies away

    """
  with_tool(() => {
    expect run_command("", input: input) == CommandResult { stdout }
  })
}

// Where to put two blocks in series: what feeds them, and which block they feed.
data Placing { feed: Link, fed: Source, has_zero_first: Bool }

test "an unstable pair is reported wherever it's put in a diagram" (
  sketch: Sketch,
  placing: Placing,
) with scenarios {
  parts = sketch.parts()
  if model.is_ill_posed(parts) { return }
  factor = each("s - 1", "s", "s^2 + 2", "s^2 - 3")
  (zero, pole) = ("2 ({factor}) / (s + 7)^9", "1 / (0.1 ({factor}))")
  (first, second) = if placing.has_zero_first { (zero, pole) } else { (pole, zero) }
  fed = placing.fed % parts.size
  sign = if placing.feed.adds { "+" } else { "-" }
  input = model.text_of(parts).replace("<- r{fed}", "<- r{fed} + y")
    + "block x = {first} <- {sign} b{placing.feed.source % parts.size}\nblock y = {second} <- x\n"

  with_tool(() => {
    outcome = run_command("", input: input)
    pair = if placing.has_zero_first { "x and y" } else { "y and x" }
    expect outcome.stdout.contains("\n  {factor} cancels between {pair}, and is NOT STABLE\n")
    expect outcome.exit_code == 1 and outcome.stdout.ends_with("Stable ranges:\n  none\n")
  })
}
