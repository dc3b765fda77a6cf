# stable-gains

Reduces a control diagram to one polynomial, and finds the ranges of its gain for which the loop
settles. All arithmetic is exact.

    stet build -o tmp/stable-gains
    tmp/stable-gains examples/mirror.txt

examples/mirror.txt is this diagram:

    gain K
    input target

    block amplifier = K                   <- target - sensor
    block motor     = 1 / (s (0.5 s + 1)) <- amplifier
    block sensor    = 1 / (0.15 s + 1)    <- motor

The report on it is:

    Characteristic polynomial:
      3 s^3 + 26 s^2 + 40 s + 40 K

    Stable ranges:
      0 < K < 26/3

    Endpoints:
      at K = 0, a root reaches s = 0, so an error never dies away
      at K = 26/3 (8.666666...), the loop oscillates forever

## Writing a diagram
Each line is one statement, and `#` starts a comment.

- `gain NAME` names the one adjustable gain, before any block.
- `input NAME` names a signal from outside, such as a target or the wind.
- `block NAME = FORMULA <- a - b + c` is a block whose input is that sum of blocks and inputs. They
  may be in any order and form any loops. A block whose formula is `1` is a summing junction.

A formula has `s`, the gain, numbers such as `0.15` or `4.7e-3`, parentheses and `+ - * / ^`. A `*`
may be left out, except straight after a division: `1 / s (s + 1)` is refused, since it could mean
two things.

## Options
With no file, or `-`, the diagram is read from standard input.

| Option | What it does |
|-|-|
| `--table` | Prints the Routh table too, with the gain as a symbol. |
| `--width WIDTH` | Sets the widest bracket, such as `1/1000` or `1e-40`. The default is `1e-6`. |
| `--at GAIN` | Runs the exact test at one gain, in place of finding the ranges. |

The exit code is 0 if some gain is stable (with `--at`, that gain), 1 if none is, 2 for a wrong
option or diagram, and 3 if the output couldn't be written.

## Reading the report
A range never includes its ends. A rational endpoint is printed exactly. An irrational one gets a
name and a bracket, and the gains from one inner end to the other are safe to use:

    tmp/stable-gains examples/conditional.txt --width 1/1000
    ...
    Stable ranges:
      K_1 < K < K_2

    Endpoints:
      at K = K_1, the loop oscillates forever
        4663/200 < K_1 < 5829/250
        23.315 < K_1 < 23.316
      at K = K_2, the loop oscillates forever
        8921/250 < K_2 < 7137/200
        35.684 < K_2 < 35.685

A factor that cancels stays in the polynomial, so an unstable one leaves no stable range:

    tmp/stable-gains examples/cancelled.txt
    ...
    Hidden factors:
      s - 1 cancels between filter and mirror, and is NOT STABLE

    Stable ranges:
      none

There's no limit on a diagram's size, but the exact numbers grow quickly. With three-digit decimals
in every block, a loop of order 20 takes a fraction of a second, and one of order 50 can take 20
seconds.

## How far to trust it
**Proved.** The exact test never passes a gain at which the polynomial has a root at s = 0, or a
pair at ±jω where ω² is rational. Other frequencies, and roots that grow, are only tested.

**Checked on every run.** Each bracket is no wider than was asked for, and the polynomial that
defines its endpoint changes sign across it. An exact endpoint is a root of that polynomial. That
it's the right polynomial, and the right root, is only tested.

**Only tested,** by examples and generated inputs:
- The ranges hold every gain that passes the exact test, and no other. The program runs that test
  once between each two gains where the verdict could change, and relies on Orlando's formula and
  Descartes' rule of signs to find them all.
- The exact test agrees with roots that are known in advance, and the symbolic Routh table with
  the textbook's method.
- An unstable factor that cancels is reported.
- Reading the diagram, reducing it and printing the report.
