// Reports with --decay and --damping.
import server/scenarios { CommandResult, run_command }
import ../helpers { diagram_text, fraction, gains_around, ten_to }
import ../main { with_tool }
import ../model { Sketch, Wish }
import ./printed

const notch: Str = embed "../../examples/notch.txt"

test "a goal's ranges follow the report on stability, which stays as it is" with scenarios {
  decay = """

    Ranges with decay above 1/2:
      111/320 < K < 391/120

    Their endpoints:
      at K = 111/320 (0.346875), the decay falls to the goal
      at K = 391/120 (3.258333...), the decay falls to the goal

    """
  damping = """

    Ranges with damping above 1/2:
      0 < K < 2780/2197

    Their endpoints:
      at K = 0, a root reaches s = 0, so an error never dies away
      at K = 2780/2197 (1.265361...), the damping falls to the goal

    """
  both = """

    Ranges with decay above 1/2 and damping above 7/10:
      111/320 < K < K_1

    Their endpoints:
      at K = 111/320 (0.346875), the decay falls to the goal
      at K = K_1, the damping falls to the goal
        96523/125000 < K_1 < 154437/200000
        0.772184 < K_1 < 0.772185

    """
  with_tool(() => {
    stable = run_command("mirror").stdout
    expect run_command("mirror --decay {each("0.5", "2/4", "5e-1")}")
      == CommandResult { stdout: stable + decay }
    expect run_command("mirror --damping 0.5") == CommandResult { stdout: stable + damping }
    expect run_command("mirror --damping 0.7 --decay 0.5")
      == CommandResult { stdout: stable + both }
    expect run_command("mirror --table --decay 0.5").stdout
      == run_command("mirror --table").stdout + decay
  })
}

test "a goal's irrational endpoints are numbered on, even if a gain gets a second name"
    with scenarios {
  expected = """

    Ranges with decay above 1/20:
      K_3 < K < K_4

    Their endpoints:
      at K = K_3, the decay falls to the goal
        3133/125 < K_3 < 5013/200
        25.064 < K_3 < 25.065
      at K = K_4, the decay falls to the goal
        1369/40 < K_4 < 17113/500
        34.225 < K_4 < 34.226

    """
  with_tool(() => {
    stdout = run_command("conditional --width 1/1000").stdout + expected
    expect run_command("conditional --decay 0.05 --width 1/1000") == CommandResult { stdout }
    split = run_command("--damping 0.5", input: "gain g\nblock a = (g^2 - 2)^2 / s <- -a")
    expect split.stdout.contains("above 1/2:\n  g < g_3\n  g_3 < g < g_4\n  g > g_4\n\n")
    expect split.stdout.ends_with("    1.414213 < g_4 < 1.414214\n")
  })
}

const two_axes = diagram_text([
  "east = K / (s (s + 4)) <- r - east",
  "west = K / (s (s + 6)) <- r - west",
  "scale = 1 / (K - 8) <- r",
])

test "a goal's ranges take their ends from any group" with scenarios {
  stdout = """
    Characteristic polynomial:
      (K - 8) s^4 + (10 K - 80) s^3 + (2 K^2 + 8 K - 192) s^2 + (10 K^2 - 80 K) s + K^3 - 8 K^2

    Stable ranges:
      0 < K < 8
      K > 8

    Endpoints:
      at K = 0, a root reaches s = 0, so an error never dies away
      at K = 8, a block divides by zero

    Ranges with decay above 1 and damping above 1/2:
      5 < K < 8
      8 < K < 16

    Their endpoints:
      at K = 5, the decay falls to the goal
      at K = 8, a block divides by zero
      at K = 16, the damping falls to the goal

    """
  with_tool(() => {
    expect run_command("--decay 1 --damping 0.5", input: two_axes) == CommandResult { stdout }
  })
}

test "--at says whether a stable gain meets the goal, and exits with 1 if not" with scenarios {
  (gain, exit_code, lines): (Str, u8, Str) = each(
    ("6", 0, "stable\n  meets the goal"),
    ("5", 1, "stable\n  misses the goal: too little decay"),
    ("16", 1, "stable\n  misses the goal: too little damping"),
    ("8", 1, "not stable: a block divides by zero"),
    ("0", 1, "not stable: some disturbance never dies away"),
  )
  stdout = """
    Characteristic polynomial:
      (K - 8) s^4 + (10 K - 80) s^3 + (2 K^2 + 8 K - 192) s^2 + (10 K^2 - 80 K) s + K^3 - 8 K^2

    Exact test at K = {gain}:
      {lines}

    """
  with_tool(() => {
    expect run_command("--decay 1 --damping 0.5 --at {gain}", input: two_axes)
      == CommandResult { exit_code, stdout }
    expect run_command("mirror --damping 0.5 --decay 0.5 --at 8").stdout.ends_with("little decay\n")
  })
}

test "--at takes a goal and --places, with the diagram on standard input" with scenarios {
  input = diagram_text(["a = K / (s (s + 4)) <- r - a"])
  stdout = """
    Characteristic polynomial:
      s^2 + 4 s + K

    Exact test at K = 8:
      stable
      meets the goal

    """
  with_tool(() => {
    expect run_command("- --at 8 --decay 1 --damping 0.7 --places 2", input: input)
      == CommandResult { stdout }
  })
}

test "a goal that no gain meets names each part that's hopeless, if a gain is stable"
    with scenarios {
  (formula, reasons) = each(
    ("(100 + K^2) / (s (s + 1))", "  no gain has enough decay\n  no gain has enough damping\n"),
    ("(100 + K^2) / (s (s + 4))", "  no gain has enough damping\n"),
    ("K / (s (s + 1))", "  no gain has enough decay\n"),
    ("K^4 / (s (s + K))", ""),
    ("K / s^2", ""),
  )
  with_tool(() => {
    input = diagram_text(["a = {formula} <- r - a"])
    stdout = run_command("", input: input).stdout
      + "\nRanges with decay above 1/2 and damping above 1/2:\n  none\n{reasons}"
    expect run_command("--decay 0.5 --damping 0.5", input: input)
      == CommandResult { exit_code: 1, stdout }
  })
}

test "a goal that every gain meets has no endpoints" with scenarios {
  with_tool(() => {
    all = run_command("--decay 0.9", input: "gain K\nblock a = (K^2 + 1) / s <- -a")
    expect all.exit_code == 0
    expect all.stdout.ends_with("  every K\n\nRanges with decay above 9/10:\n  every K\n")
  })
}

test "a hidden factor that misses the goal is reported, with --at too" with scenarios {
  input = diagram_text([
    "control = K (10 s + 1) / s <- r - heater",
    "heater = 1 / ((10 s + 1) (s + 4)) <- control",
    "mast = 1 / (s^2 + 2 s + 100) <- r",
  ])
  stdout = """
    Characteristic polynomial:
      10 s^5 + 61 s^4 + (10 K + 1086) s^3 + (21 K + 4108) s^2 + (1002 K + 400) s + 100 K

    Hidden factors:
      10 s + 1 cancels between control and heater, and is stable, but MISSES THE GOAL
      s^2 + 2 s + 100 is out of the gain's reach, and is stable, but MISSES THE GOAL

    Stable ranges:
      K > 0

    Endpoints:
      at K = 0, a root reaches s = 0, so an error never dies away

    Ranges with decay above 3/2 and damping above 1/20:
      none
      no gain has enough decay

    """
  with_tool(() => {
    expect run_command("--decay 1.5 --damping 0.05", input: input)
      == CommandResult { exit_code: 1, stdout }
    at_four = stdout.cut_text("Stable ranges").0
      + "Exact test at K = 4:\n  stable\n  misses the goal: too little decay\n"
    expect run_command("--decay 1.5 --damping 0.05 --at 4", input: input)
      == CommandResult { exit_code: 1, stdout: at_four }
    tuned = diagram_text(["a = (s + K^2 + 1) / (s + K^2 + 1) <- r"])
    expect run_command("--decay 2", input: tuned).stdout
      .contains(" cancels inside a, and is stable, but MISSES THE GOAL at some gains\n")
  })
}

test "a cancelled factor that misses the goal at some gains splits its ranges" with scenarios {
  input = diagram_text(["lead = (s + K^2 + 1) / (s + 5) <- r", "lag = 1 / (s + K^2 + 1) <- lead"])
  stdout = """
    Characteristic polynomial:
      s^2 + (K^2 + 6) s + 5 K^2 + 5

    Hidden factors:
      s + K^2 + 1 cancels between lead and lag, and is stable, but MISSES THE GOAL at some gains

    Stable ranges:
      every K

    Ranges with decay above 2:
      K < -1
      K > 1

    Their endpoints:
      at K = -1, the decay falls to the goal
      at K = 1, the decay falls to the goal

    """
  with_tool(() => {
    expect run_command("--decay 2", input: input) == CommandResult { stdout }
  })
}

test "a resonance behind a notch limits the damping at every gain" with scenarios {
  with_tool(() => {
    // The resonance's damping is 1/100.
    outcome = run_command("--damping {each("0.5", "0.01")}", input: notch)
    expect outcome.stdout.contains(
      "  5 s^2 + s + 500 cancels between notch and mirror, and is stable, but MISSES THE GOAL\n"
    )
    expect outcome.stdout.contains("Stable ranges:\n  0 < K < 20\n")
    expect outcome.exit_code == 1
    expect outcome.stdout.ends_with(":\n  none\n  no gain has enough damping\n")
    lower = run_command("--damping 0.0099", input: notch)
    expect lower.exit_code == 0 and lower.stdout.contains("mirror, and is stable\n")
  })
}

test "a bad goal exits with 2, and names its option" with scenarios {
  option = each("--decay", "--damping")
  with_tool(() => {
    values = ["0", "-0.5", "1/0", "fast"] + if option == "--damping" { ["1", "3/2"] } else { [] }
    for value in values {
      refusal = run_command("mirror {option} {value}")
      expect refusal.exit_code == 2 and refusal.stdout == ""
      expect refusal.stderr.lines()[0].contains(option)
    }
  })
}

test "a goal's printed ranges, and --at, take just the gains that meet it in the model" (
  sketch: Sketch,
  wish: Wish,
) with scenarios {
  (parts, goal) = (sketch.parts(), wish.goal())
  if model.is_ill_posed(parts) or goal.is_empty() { return }
  options = "--width 1e-9{wish.options()}"

  with_tool(() => {
    input = model.text_of(parts)
    outcome = run_command(options, input: input)
    found = printed.ranges(outcome.stdout, "Ranges with")
    expect outcome.exit_code == if found.is_empty() { 1 } else { 0 }

    var gains = List.filled_by(7, at => fraction(at - 2, 2))
    gains.append(gains_around(printed.tight_ends(found, ten_to(-9)), ten_to(-12)))

    for gain in gains {
      meets = model.meets(parts, goal, gain)
      expect (gain, found.any(range => range.holds(gain))) == (gain, meets)
      expect (gain, run_command("{options} --at {gain}", input: input).exit_code == 0)
        == (gain, meets)
    }
  })
}
