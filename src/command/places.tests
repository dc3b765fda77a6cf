// The lines that --places adds to a report.
import server/scenarios { CommandResult, run_command }
import ../goal { Limit }
import ../helpers { Bracket, diagram_text, fraction, ten_to }
import ../main { with_tool }
import ../model { Sketch, Wish }
import ../ratio { Ratio }
import ./printed { PrintedRange }

test "--places repeats each range in decimals, a goal's too" with scenarios {
  input = """
    gain Kp
    input sun
    input wind
    block position = Kp (1 + 1 / (8 s))                                  <- sun - encoder
    block speed    = 4.2 (1 + 1 / (0.12 s))                              <- position - tacho
    block notch    = (s^2 + 1.9 s + 355) / (s^2 + 26 s + 355)            <- speed
    block current  = 1 / (0.004 s + 1)                                   <- notch
    block motor    = 1 / (0.85 s + 0.11)                                 <- current + wind
    block tacho    = 1 / (0.01 s + 1)                                    <- motor
    block mirror   = 355 / (s (s^2 + 0.75 s + 355))                      <- motor
    block encoder  = (1 - 0.01 s + 0.0000333 s^2) / (1 + 0.01 s + 0.0000333 s^2) <- mirror
    """
  stdout = """
    Characteristic polynomial:
      113220 s^12 + 76670287 s^11 + 20192536381 s^10 + 2596374804909 s^9 + 158197115085205 s^8 + (49650300000 Kp + 4439635405387550) s^7 - (9430675642500 Kp - 91964875018530000) s^6 - (84537816991250 Kp - 1413896207520000000) s^5 + (145548535986656250 Kp + 14311876313750000000) s^4 + (1514564333220312500 Kp + 62020275000000000000) s^3 + (55478296182968750000 Kp + 441087500000000000000) s^2 + 447998906250000000000 Kp s + 55135937500000000000 Kp

    Stable ranges:
      0 < Kp < Kp_1
        0.000 < Kp < 0.767

    Endpoints:
      at Kp = 0, a root reaches s = 0, so an error never dies away
      at Kp = Kp_1, the loop oscillates forever
        76711/100000 < Kp_1 < 767111/1000000
        0.76711 < Kp_1 < 0.767111

    Ranges with damping above 1/50:
      Kp_2 < Kp < Kp_3
        0.350 < Kp < 0.542

    Their endpoints:
      at Kp = Kp_2, the damping falls to the goal
        69907/200000 < Kp_2 < 10923/31250
        0.349535 < Kp_2 < 0.349536
      at Kp = Kp_3, the damping falls to the goal
        271023/500000 < Kp_3 < 542047/1000000
        0.542046 < Kp_3 < 0.542047

    """
  with_tool(() => {
    expect run_command("--places 3 --damping 0.02", input: input) == CommandResult { stdout }
  })
}

test "--places gives the true digits, and leaves a wide bracket as it is" with scenarios {
  input = """
    gain K
    input target

    block control = K (1 + 1 / s)                  <- target - drive
    block drive   = 1 / ((s - 1) (s^2 + 4 s + 16)) <- control
    """
  stdout = """
    Characteristic polynomial:
      s^4 + 3 s^3 + 12 s^2 + (K - 16) s + K

    Stable ranges:
      K_1 < K < K_2
        23.32 < K < 35.68

    Endpoints:
      at K = K_1, the loop oscillates forever
        233/10 < K_1 < 117/5
        23.3 < K_1 < 23.4
      at K = K_2, the loop oscillates forever
        178/5 < K_2 < 357/10
        35.6 < K_2 < 35.7

    """
  with_tool(() => {
    expect run_command("--places 2 --width 0.1", input: input) == CommandResult { stdout }
  })
}

test "--places keeps trailing zeros" with scenarios {
  input = diagram_text(["amp = K <- r - motor", "motor = 1 / (s^3 + 3 s^2 + 2 s + 0.002) <- amp"])
  stdout = """
    Characteristic polynomial:
      500 s^3 + 1500 s^2 + 1000 s + 500 K + 1

    Stable ranges:
      -1/500 < K < 2999/500
        -0.0020 < K < 5.9980

    Endpoints:
      at K = -1/500 (-0.002), a root reaches s = 0, so an error never dies away
      at K = 2999/500 (5.998), the loop oscillates forever

    """
  with_tool(() => {
    expect run_command("--places 4", input: input) == CommandResult { stdout }
  })
}

test "--places rounds a range with one end, and adds nothing to a goal with no range"
    with scenarios {
  input = diagram_text([
    "amp = 3 K <- r - motor",
    "motor = 1 / (s + 1) <- amp",
    "meter = 1 / (10 s + 1) <- motor",
  ])
  stdout = """
    Characteristic polynomial:
      10 s^2 + (30 K + 11) s + 3 K + 1

    Hidden factors:
      10 s + 1 is out of the gain's reach, and is stable, but MISSES THE GOAL

    Stable ranges:
      K > -1/3
        K > -0.33333333333333333333

    Endpoints:
      at K = -1/3 (-0.3333333...), a root reaches s = 0, so an error never dies away

    Ranges with decay above 1/2:
      none
      no gain has enough decay

    """
  with_tool(() => {
    expect run_command("--places 20 --decay 0.5", input: input)
      == CommandResult { exit_code: 1, stdout }
  })
}

test "--places 0 has no point" with scenarios {
  input = diagram_text(["amp = K^2 <- r - motor", "motor = 1 / (s - 3) <- amp"])
  stdout = """
    Characteristic polynomial:
      s + K^2 - 3

    Stable ranges:
      K < K_1
        K < -2
      K > K_2
        K > 2

    Endpoints:
      at K = K_1, a root reaches s = 0, so an error never dies away
        -1732051/1000000 < K_1 < -34641/20000
        -1.732051 < K_1 < -1.73205
      at K = K_2, a root reaches s = 0, so an error never dies away
        34641/20000 < K_2 < 1732051/1000000
        1.73205 < K_2 < 1.732051

    """
  with_tool(() => {
    expect run_command("--places 0", input: input) == CommandResult { stdout }
  })
}

test "--places gives zero no minus sign" with scenarios {
  input = diagram_text(["amp = K <- r - motor", "motor = 1 / (s + 0.001) <- amp"])
  stdout = """
    Characteristic polynomial:
      1000 s + 1000 K + 1

    Stable ranges:
      K > -1/1000
        K > 0.00

    Endpoints:
      at K = -1/1000 (-0.001), a root reaches s = 0, so an error never dies away

    """
  with_tool(() => {
    expect run_command("--places 2", input: input) == CommandResult { stdout }
  })
}

test "--places adds nothing under every K" with scenarios {
  input = diagram_text(["amp = K <- r", "motor = 1 / (s + 1) <- amp"])
  stdout = """
    Characteristic polynomial:
      s + 1

    Stable ranges:
      every K

    """
  with_tool(() => {
    expect run_command("--places 2", input: input) == CommandResult { stdout }
  })
}

test "--places doesn't round to the nearest, which would take in unstable gains" with scenarios {
  with_tool(() => {
    expect run_command("mirror --at 8.6668").exit_code == 1
    stdout = run_command("mirror --decay 0.5 --damping 0.7 --places 3").stdout
    expect stdout.contains("  0 < K < 26/3\n    0.000 < K < 8.666\n")
    expect stdout.contains("  111/320 < K < K_1\n    0.347 < K < 0.772\n")
  })
}

test "--places prints its line even if it's a repeat, or holds no gain" with scenarios {
  (formula, lines) = each(
    ("K / (s (s + 1) (s + 2))", "  0 < K < 6\n    0 < K < 6\n"),
    ("(3 K - 1) (2 - 3 K) / s", "  1/3 < K < 2/3\n    too narrow for --places 0\n"),
  )
  with_tool(() => {
    outcome = run_command("--places 0", input: diagram_text(["a = {formula} <- r - a"]))
    expect outcome.exit_code == 0 and outcome.stdout.contains("Stable ranges:\n{lines}\n")
  })
}

test "--places says when a goal's range is too narrow for it" with scenarios {
  stdout = """
    Characteristic polynomial:
      3 s^3 + 26 s^2 + 40 s + 40 K

    Stable ranges:
      0 < K < 26/3
        0 < K < 8

    Endpoints:
      at K = 0, a root reaches s = 0, so an error never dies away
      at K = 26/3 (8.666666...), the loop oscillates forever

    Ranges with decay above 1/2 and damping above 7/10:
      111/320 < K < K_1
        too narrow for --places 0

    Their endpoints:
      at K = 111/320 (0.346875), the decay falls to the goal
      at K = K_1, the damping falls to the goal
        96523/125000 < K_1 < 154437/200000
        0.772184 < K_1 < 0.772185

    """
  with_tool(() => {
    expect run_command("mirror --decay 0.5 --damping 0.7 --places 0") == CommandResult { stdout }
  })
}

test "--places gives the one gain that a narrow range holds, by the gain's name" with scenarios {
  input = """
    gain Kp
    input r
    block a = 1 / ((s + Kp - 0.3495) (s + 0.3505 - Kp)) <- r
    """
  stdout = """
    Characteristic polynomial:
      4000000 s^2 + 4000 s - 4000000 Kp^2 + 2800000 Kp - 489999

    Stable ranges:
      699/2000 < Kp < 701/2000
        Kp = 0.350

    Endpoints:
      at Kp = 699/2000 (0.3495), a root reaches s = 0, so an error never dies away
      at Kp = 701/2000 (0.3505), a root reaches s = 0, so an error never dies away

    """
  with_tool(() => {
    expect run_command("--places 3", input: input) == CommandResult { stdout }
  })
}

test "--places finds the one gain between irrational ends, but not at an exact end" with scenarios {
  input = """
    gain K
    input r
    block a = 1 / ((s + K^2 - 3) (s + 6 - K^2)) <- r
    """
  stdout = """
    Characteristic polynomial:
      s^2 + 3 s - K^4 + 9 K^2 - 18

    Stable ranges:
      K_1 < K < K_2
        K = -2
      K_3 < K < K_4
        K = 2

    Endpoints:
      at K = K_1, a root reaches s = 0, so an error never dies away
        -244949/100000 < K_1 < -2449489/1000000
        -2.44949 < K_1 < -2.449489
      at K = K_2, a root reaches s = 0, so an error never dies away
        -1732051/1000000 < K_2 < -34641/20000
        -1.732051 < K_2 < -1.73205
      at K = K_3, a root reaches s = 0, so an error never dies away
        34641/20000 < K_3 < 1732051/1000000
        1.73205 < K_3 < 1.732051
      at K = K_4, a root reaches s = 0, so an error never dies away
        2449489/1000000 < K_4 < 244949/100000
        2.449489 < K_4 < 2.44949

    Ranges with decay above 1:
      K_5 < K < -2
        too narrow for --places 0
      2 < K < K_6
        too narrow for --places 0

    Their endpoints:
      at K = K_5, the decay falls to the goal
        -559017/250000 < K_5 < -2236067/1000000
        -2.236068 < K_5 < -2.236067
      at K = -2, the decay falls to the goal
      at K = 2, the decay falls to the goal
      at K = K_6, the decay falls to the goal
        2236067/1000000 < K_6 < 559017/250000
        2.236067 < K_6 < 2.236068

    """
  with_tool(() => {
    expect run_command("--decay 1 --places 0", input: input) == CommandResult { stdout }
  })
}

test "--places keeps ends that are one unit apart, and never offers a true end" with scenarios {
  input = """
    gain K
    input r
    block a = 1 / ((s + K) (s + 0.15 - K)) <- r
    block scale = 1 / (K - 0.1) <- r
    """
  stdout = """
    Characteristic polynomial:
      (200 K - 20) s^2 + (30 K - 3) s - 200 K^3 + 50 K^2 - 3 K

    Stable ranges:
      0 < K < 1/10
        0.0 < K < 0.1
      1/10 < K < 3/20
        too narrow for --places 1

    Endpoints:
      at K = 0, a root reaches s = 0, so an error never dies away
      at K = 1/10 (0.1), a block divides by zero
      at K = 3/20 (0.15), a root reaches s = 0, so an error never dies away

    """
  with_tool(() => {
    expect run_command("--places 1", input: input) == CommandResult { stdout }
  })
}

test "--places changes nothing with --at" with scenarios {
  command = "mirror --decay 0.5 --at {each(1, 8, 9)}"
  with_tool(() => {
    expect run_command("{command} --places 3") == run_command(command)
  })
}

test "a bad --places exits with 2, and names the option" with scenarios {
  with_tool(() => {
    value = each("1.5", "-1", "21", "1/2", "three", "18446744073709551619")
    refusal = run_command("{each("mirror", "mirror --at 1")} --places {value}")
    expect refusal.exit_code == 2 and refusal.stdout == ""
    expect refusal.stderr.lines()[0].contains("--places")
  })
}

type Places = Int where 0 <= it <= 20

// Returns the line for a range whose rounded ends would meet or cross, and otherwise none.
fn narrow_line(range: PrintedRange, places: Places) -> Text? {
  (from, to, unit) = (try range.from, try range.to, ten_to(-places))
  first = from.high.round_up(unit)
  if not to.low.is_below(first.add(unit)) { return none }
  if range.holds(first) { return "K = {first.with_places(places)}" }
  "too narrow for --places {places}"
}

// `inward` is one unit in the last place, with the sign that leads into the range.
fn expect_rounded(rounded: Bracket?, true_end: Bracket?, inward: Ratio) {
  expect (rounded is none) == (true_end is none)
  (number, bracket) = (rounded?.low else return, true_end else return)
  units = number.sub(bracket.low.midpoint(bracket.high)).div(inward)
  expect units.sign() >= 0 and units.is_below(fraction(1, 1))
}

test "--places only adds lines, whose ends are under a unit inside the true ones" (
  sketch: Sketch,
  wish: Wish,
  places: Places,
) with scenarios {
  parts = sketch.parts()
  if model.is_ill_posed(parts) { return }
  (input, goal) = (model.text_of(parts), wish.options())
  (unit, hair) = (ten_to(-places), ten_to(-30))

  with_tool(() => {
    options = "--width {each("10", "1e-6", "1e-25")}{goal}"
    outcome = run_command("{options} --places {places}", input: input)
    (added, rest) = printed.without_rounded(outcome.stdout, places)
    expect CommandResult { ..outcome, stdout: rest } == run_command(options, input: input)

    // These brackets have more places, so their midpoints round just as the true ends do.
    tight = run_command("--width 1e-21{goal}", input: input).stdout
    var exact = printed.ranges(tight).map(range => (range, List<Limit>()))
    if not goal.is_empty() {
      exact.append(printed.ranges(tight, "Ranges with").map(range => (range, wish.goal())))
    }

    exact.retain(((range, _)) => range.from is not none or range.to is not none)
    expect added.size == exact.size
    for at, (range, limits) in exact {
      if narrow_line(range, places) is some(line) {
        expect added[at] == "    {line}"
        continue
      }

      rounded = printed.ranges("Stable ranges:\n{added[at]}")[0]
      expect_rounded(rounded.from, range.from, unit)
      expect_rounded(rounded.to, range.to, unit.neg())
      for end in rounded.ends() {
        for gain in [end.low.sub(hair), end.low.add(hair)] {
          if rounded.holds(gain) { expect model.meets(parts, limits, gain) }
        }
      }
    }
  })
}

// A range from √low / 2 to √(low + gap) / 2 units in the last place, and its mirror image. So each
// end may be a whole number of units, another fraction or irrational.
data Narrow { low: Square, gap: Square }
type Square = Int where 1 <= it <= 20

fn Narrow.text(self, places: Places, decay: Int) -> Text {
  square = "(2e{places} K)^2"
  diagram_text([
    "a = 1 / (s + {decay} + {square} - {@low}) <- r",
    "b = 1 / (s + {decay} + {@low + @gap} - {square}) <- r",
  ])
}

// Works out the added line by trying each whole number of units that has this sign.
fn Narrow.line(self, places: Places, sign: Int) -> Text {
  (low, high) = (@low, @low + @gap)
  reached = [1, 2, 3].map(n => sign * n).filter(n => low <= 4 * n * n <= high).sorted()
  numbers = reached.map(n => fraction(n, 1).mul(ten_to(-places)).with_places(places))
  if numbers.size > 1 { return "{numbers[0]} < K < {numbers[numbers.size - 1]}" }
  if reached.any(n => low < 4 * n * n < high) { return "K = {numbers[0]}" }
  "too narrow for --places {places}"
}

test "a narrow range's added line holds some gain, or says that none has so few places" (
  narrow: Narrow,
  places: Places,
) with scenarios {
  (decay, goal, title) = each((0, "", "Stable ranges"), (1, " --decay 1", "Ranges with"))
  with_tool(() => {
    options = "--places {places} --width {each("10", "1e-25")}{goal}"
    input = narrow.text(places, decay)
    stdout = run_command(options, input: input).stdout
    lines = (stdout.cut_text(title).1 else panic("there's always this section")).lines()
    expect lines[2] == "    {narrow.line(places, -1)}"
    expect lines[4] == "    {narrow.line(places, 1)}"
    for gain in lines.filter_map(line => line.strip_prefix("    K = ")) {
      expect run_command("--at {gain}{goal}", input: input).exit_code == 0
    }
  })
}
