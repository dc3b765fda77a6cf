// These tests run the real main on a simulated machine. They cover the stable ranges, --table, --at
// and failures. Those on goals, --places, cancellations and fields of drives are in command/.
import server/scenarios { CommandResult, run_command, start_command, write_file }
import ./command/printed
import ./helpers { diagram_text, fraction, gains_around, ten_to }
import ./model { Sketch }

const mirror: Str = embed "../examples/mirror.txt"
const conditional: Str = embed "../examples/conditional.txt"

// The machine has the files `mirror` and `conditional`.
pub fn with_tool(scene: fn()) {
  scenarios.run(
    main,
    autostart: false,
    files: [("mirror", mirror), ("conditional", conditional)],
    scene,
  )
}

// Returns the report that a diagram gets with no options. It needs no simulated machine.
pub fn plain_report(drawn: diagram.Diagram) -> Text {
  outcome = analyze(drawn, Options {
    file: none,
    shows_table: false,
    at: none,
    decay: none,
    damping: none,
    places: none,
  })

  outcome.sections.join("\n")
}

test "the mirror drive, from a file or standard input" with scenarios {
  stdout = """
    Characteristic polynomial:
      3 s^3 + 26 s^2 + 40 s + 40 K

    Stable ranges:
      0 < K < 26/3

    Endpoints:
      at K = 0, a root reaches s = 0, so an error never dies away
      at K = 26/3 (8.666666...), the loop oscillates forever

    """
  with_tool(() => {
    expect run_command("mirror") == CommandResult { stdout }
    expect run_command("", input: mirror) == CommandResult { stdout }
    expect run_command("-", input: mirror) == CommandResult { stdout }
  })
}

test "irrational endpoints are named, and bracketed as tightly as --width says" with scenarios {
  expected = """
    Stable ranges:
      K_1 < K < K_2

    Endpoints:
      at K = K_1, the loop oscillates forever
        4663/200 < K_1 < 5829/250
        23.315 < K_1 < 23.316
      at K = K_2, the loop oscillates forever
        8921/250 < K_2 < 7137/200
        35.684 < K_2 < 35.685

    """
  with_tool(() => {
    expect run_command("conditional --width {each("1/1000", "1e-3", "0.005")}").stdout
      .ends_with(expected)
    expect run_command("conditional").stdout.contains("23.315341 < K_1 < 23.315342\n")
    refusal = run_command("conditional --width {each("0", "-1")}")
    expect refusal.exit_code == 2 and refusal.stderr.contains("must be above 0")
  })
}

test "ranges may be unbounded, share an endpoint, or be missing" with scenarios {
  with_tool(() => {
    split = run_command("", input: "gain g\nblock a = (g^2 - 2)^2 / s <- -a")
    expect split.stdout.contains("ranges:\n  g < g_1\n  g_1 < g < g_2\n  g > g_2\n\n")
    all = run_command("", input: "gain K\nblock a = (K^2 + 1) / s <- -a")
    expect all.exit_code == 0 and all.stdout.ends_with("Stable ranges:\n  every K\n")
    nothing = run_command("", input: "gain K\nblock a = K / s^2 <- -a")
    expect nothing.exit_code == 1 and nothing.stdout.ends_with("Stable ranges:\n  none\n")
  })
}

test "a range ends where the highest power of s drops out" with scenarios {
  input = diagram_text(["a = K (3 - s) / (s + 2) <- r - a"])
  stdout = """
    Characteristic polynomial:
      (K - 1) s - 3 K - 2

    Stable ranges:
      -2/3 < K < 1

    Endpoints:
      at K = -2/3 (-0.6666666...), a root reaches s = 0, so an error never dies away
      at K = 1, the highest power of s drops out

    """
  with_tool(() => {
    expect run_command("", input: input) == CommandResult { stdout }
  })
}

test "a wire that's drawn twice doubles the feedback" with scenarios {
  with_tool(() => {
    input = "gain K\ninput r\nblock a = K / (s (s + 1) (s + 2)) <- r - a - a"
    expect run_command("", input: input).stdout.contains("Stable ranges:\n  0 < K < 3\n\n")
  })
}

test "a gain that makes an earlier block divide by zero is left out" with scenarios {
  with_tool(() => {
    input = "gain K\ninput r\nblock a = (s + 2) / (K (s + 1)) <- r - b\nblock b = 1 <- a"
    stdout = run_command("", input: input).stdout
    expect stdout.contains("Stable ranges:\n  K < -2\n  -1 < K < 0\n  K > 0\n\n")
    expect stdout.contains("  at K = 0, a block divides by zero\n")
    at_zero = run_command("--at 0", input: input)
    expect at_zero.exit_code == 1
    expect at_zero.stdout.ends_with("  not stable: a block divides by zero\n")
  })
}

test "a gain that divides by zero below the line is left out" with scenarios {
  with_tool(() => {
    input = "gain K\nblock a = 1 / (s + 1) / (1 + 1 / K) <- -a"
    stdout = run_command("", input: input).stdout
    expect stdout.contains("Stable ranges:\n  K < -1\n  -1/2 < K < 0\n  K > 0\n\n")
    expect run_command("--at 0", input: input).stdout
      .ends_with("  not stable: a block divides by zero\n")
  })
}

test "a comment that ends in a lone CR doesn't hide the next block" with scenarios {
  with_tool(() => {
    input = "gain K\nblock a = K / s <- -a  # the drive\rblock b = 1 / (s - 1) <- a\n"
    outcome = run_command("", input: input)
    expect outcome.exit_code == 1 and outcome.stdout.ends_with("Stable ranges:\n  none\n")
  })
}

test "the printed ranges hold just the gains at which the model settles" (sketch: Sketch)
    with scenarios {
  parts = sketch.parts()
  with_tool(() => {
    outcome = run_command("--width 1e-9", input: model.text_of(parts))
    if model.is_ill_posed(parts) {
      expect outcome.exit_code == 2 and outcome.stderr.contains("ill-posed")
      return
    }

    found = printed.ranges(outcome.stdout)
    expect outcome.exit_code == if found.is_empty() { 1 } else { 0 }

    var gains = List.filled_by(13, at => fraction(at - 6, 2))
    gains.extend([fraction(-1_000_000, 1), fraction(1_000_000, 1)])
    gains.append(gains_around(printed.tight_ends(found, ten_to(-9)), ten_to(-12)))

    for gain in gains {
      expect (gain, found.any(range => range.holds(gain))) == (gain, model.settles(parts, gain))
    }
  })
}

test "--table puts the table between the polynomial and the ranges" with scenarios {
  input = diagram_text(["amp = K <- r - motor", "motor = 1 / (s (s + 2) (s + 4)) <- amp"])
  stdout = """
    Characteristic polynomial:
      s^3 + 6 s^2 + 8 s + K

    Routh table:
      s^3  | 1              | 8
      s^2  | 6              | K
      s^1  | (-K + 48) / 6
      s^0  | K

    Stable ranges:
      0 < K < 48

    Endpoints:
      at K = 0, a root reaches s = 0, so an error never dies away
      at K = 48, the loop oscillates forever

    """
  with_tool(() => {
    write_file("drive.txt", input)
    expect run_command("drive.txt --table") == CommandResult { stdout }
  })
}

test "--table prints the Routh table in lowest terms" with scenarios {
  expected = """
    Routh table:
      s^4  | 1                                | 3  | 1
      s^3  | 2 K                              | 4
      s^2  | (3 K - 2) / K                    | 1
      s^1  | (-2 K^2 + 12 K - 8) / (3 K - 2)
      s^0  | 1
    """
  with_tool(() => {
    input = "gain K\nblock a = 1 / (s^4 + 2 K s^3 + 3 s^2 + 4 s) <- -a"
    expect run_command("--table", input: input).stdout.contains(expected)
    expect run_command("--table", input: "gain K\nblock a = K / s^2 <- -a").stdout
      .contains("  s^2  | 1  | K\n  s^1  | 0\n  That row starts with 0 whatever K is.\n")
  })
}

test "--table ends at the row of zeros of a loop that always oscillates" with scenarios {
  input = diagram_text(["spring = K / (s^2 + 4) <- r - spring"])
  stdout = """
    Characteristic polynomial:
      s^2 + K + 4

    Routh table:
      s^2  | 1  | K + 4
      s^1  | 0
      That row starts with 0 whatever K is.

    Stable ranges:
      none

    """
  with_tool(() => {
    expect run_command("--table", input: input) == CommandResult { exit_code: 1, stdout }
  })
}

test "--at tests one gain, and exits with 1 if it isn't stable" with scenarios {
  with_tool(() => {
    below = run_command("mirror --at 8.5")
    expect below.exit_code == 0 and below.stdout.ends_with("\nExact test at K = 17/2:\n  stable\n")
    limit = run_command("mirror --at {each("26/3", "-1/3")}")
    expect limit.exit_code == 1
    expect limit.stdout.ends_with("  not stable: some disturbance never dies away\n")
    drops = run_command("--at -1", input: "gain K\nblock a = K (s + 2) / (s + 1) <- -a")
    expect drops.exit_code == 1
    expect drops.stdout.ends_with("  not stable: the highest power of s drops out\n")
    expect run_command("mirror --at 1/0").exit_code == 2
  })
}

fn refused(message: Str) -> CommandResult {
  CommandResult { exit_code: 2, stderr: "stable-gains: {message}\n" }
}

test "a diagram that can't be used exits with 2" with scenarios {
  with_tool(() => {
    write_file("latin", [0xE9, '\n'])
    expect run_command("latin") == refused("the diagram isn't UTF-8 text")
    expect run_command("x") == refused("\"x\": no such file or folder")
    expect run_command("", input: "gain K\nblock a = K <- b")
      == refused("line 2, column 16: no block or input is named b")
    expect run_command("", input: "gain K\nblock a = 1 <- a").stderr.contains("ill-posed")
  })
}

test "a loop of plain numbers whose product is 1 is refused as ill-posed" with scenarios {
  input = diagram_text(["a = 0.25 <- r + b", "b = 4 <- a", "drive = K / s <- b - drive"])
  with_tool(() => {
    refusal = run_command("", input: input)
    expect refusal.exit_code == 2 and refusal.stdout == ""
    expect refusal.stderr.contains("ill-posed")
  })
}

test "a formula that could be read two ways exits with 2" with scenarios {
  input = diagram_text(["a = K / s (s + 1) <- r - a"])
  with_tool(() => {
    refusal = run_command("", input: input)
    expect refusal.exit_code == 2 and refusal.stdout == ""
    expect refusal.stderr.contains("below")
  })
}

test "a reader that goes away ends the tool with 141" with scenarios {
  with_tool(() => {
    process = start_command("mirror")
    process.close_output()
    expect process.wait_for_exit(1m) == 141
  })
}
