# stable-gains

stable-gains is a command for engineers who tune a feedback loop, such as the drive of a mirror at a
solar plant. You describe the loop as connected blocks, with one adjustable gain. The command
reduces that diagram to one polynomial, and prints the ranges of the gain for which the loop
settles. It can also find those where it settles fast enough, and doesn't ring. All of its
arithmetic is exact.

## Finding the stable ranges
From the top of the project, build the command and run it on a diagram:

    stet build -o tmp/stable-gains
    tmp/stable-gains examples/mirror.txt

That file joins an amplifier, a motor and a position sensor in one loop:

    gain K
    input target

    block amplifier = K                   <- target - sensor
    block motor     = 1 / (s (0.5 s + 1)) <- amplifier
    block sensor    = 1 / (0.15 s + 1)    <- motor

The report on it is:

    Characteristic polynomial:
      3 s^3 + 26 s^2 + 40 s + 40 K

    Stable ranges:
      0 < K < 26/3

    Endpoints:
      at K = 0, a root reaches s = 0, so an error never dies away
      at K = 26/3 (8.666666...), the loop oscillates forever

So this drive settles at any gain between 0 and 26/3, but not at either end.

## How far to trust it
SPEC.md makes three promises. Here, *proved* means that the compiler has proved it for every input.
*Checked on every run* means that a proved check looks at each range before it's printed. If that
failed, the program would crash, or in rare cases run forever, but it wouldn't print the range.
*Only tested* means that it holds for the examples and generated inputs that were tried.

1. **Every gain inside a range called stable passes the exact test. This is checked on every run.**
   The *exact test* is the one that `--at` runs: the whole diagram's polynomial has to meet Routh's
   criterion, and no block may divide by zero. The check covers the whole range, and not samples
   from it. At an irrational endpoint it reaches as far as the inner end of the printed bracket, and
   includes it. It says nothing about the gains inside a bracket. That no stable gain is left out is
   only tested.
2. **A loop that oscillates forever is never called stable. This is proved of the exact test,** and
   so it's checked on every run for the ranges. At a gain that passes, every root has a negative
   real part. So nothing grows, drifts or oscillates forever, at any frequency.
3. **An unstable factor that cancels between two blocks is still reported. This is partly proved.**
   It's proved that each block is searched, and so is each pair in which one feeds the other, by
   however long a path. It's also proved that what's found is in the report, whatever the options,
   and is marked NOT STABLE unless it's stable at every gain. That the search finds what cancels is
   only tested, and it doesn't look for a zero and a pole that meet at just one gain.

The proofs cover every gain that's a fraction, which is every gain that you can type. They say what
an answer is, and not that one always comes. All the proofs and checks share two gaps:
- They start from the polynomials that the program found, for the whole diagram and for each group
  of blocks. Getting those from your file is only tested, but for one step: each block's equation is
  proved to say what the block says, with every wire counted.
- They end at the answer that the program worked out. The words and digits that it's printed in,
  and the exit code, are only tested.

[The last section](#what-else-is-proved-and-what-is-only-tested) goes through the other features.

## Writing a diagram
Each line is one statement, and `#` starts a comment.

- `gain NAME` names the one adjustable gain, before any block.
- `input NAME` names a signal from outside, such as a target or the wind.
- `block NAME = FORMULA <- a - b + c` is a block whose input is that sum of blocks and inputs. They
  may be in any order and form any loops. A block whose formula is `1` is a summing junction.

A formula has `s`, the gain, numbers such as `0.15` or `4.7e-3`, parentheses and `+ - * / ^`. A `*`
may be left out, except straight after a division: `1 / s (s + 1)` is refused, since it could mean
two things.

**A quotient inside one block drops a pole that both its sides have, with no warning.** That's what
lets you write a closed loop as `G / (1 + G)`. But `K / (s - 1) / ((s + 2) / (s - 1))` loses the
unstable `s - 1`, and gets a stable range. So write parts that really exist as separate blocks.

**A sum inside one block can hide an unstable pole too, since a pole that its terms share counts
only once.** `block a = K (1 / (s - 1) + 2 / (s - 1)) <- -a` gets `K > 1/3`, as `3 K / (s - 1)`
would. But two such paths that really exist could never be made stable. A formula can't tell which
you mean, so give each real path a block of its own, and the report says NOT STABLE.

## Options
With no file, or `-`, the diagram is read from standard input.

| Option | What it does |
|-|-|
| `--table` | Prints the Routh table too, with the gain as a symbol. |
| `--width WIDTH` | Sets the widest bracket, such as `1/1000` or `1e-40`. The default is `1e-6`. |
| `--at GAIN` | Runs the exact test at one gain, in place of finding the ranges. |
| `--decay RATE` | Sets a goal: every root's real part is below -RATE. RATE is above 0. |
| `--damping RATIO` | Sets a goal: every root's damping is above RATIO, which is between 0 and 1. |
| `--places N` | Repeats each range in decimals, rounded inward to N places. N is from 0 to 20. |

The exit code is 0 if some gain (with `--at`, that gain) is stable and meets any goal, 1 if not, 2
for a wrong option or diagram, and 3 if the output couldn't be written.

## Reading the report
A range never includes its ends. A rational endpoint is printed exactly. An irrational one gets a
name and a bracket, and the gains from one inner end to the other are safe to use:

    tmp/stable-gains examples/conditional.txt --width 1/1000
    ...
    Stable ranges:
      K_1 < K < K_2

    Endpoints:
      at K = K_1, the loop oscillates forever
        4663/200 < K_1 < 5829/250
        23.315 < K_1 < 23.316
      at K = K_2, the loop oscillates forever
        8921/250 < K_2 < 7137/200
        35.684 < K_2 < 35.685

A factor that cancels stays in the polynomial, so an unstable one leaves no stable range:

    tmp/stable-gains examples/cancelled.txt
    ...
    Hidden factors:
      s - 1 cancels between filter and mirror, and is NOT STABLE

    Stable ranges:
      none

Blocks that feed each other are a *group*, and a block outside every loop is a group by itself. A
zero and a pole are listed only so far as their factor stays in the polynomial of the pole's own
group. Within one group the wrong pair may still be named: if two of its blocks have the same pole,
and feedback moves only one of them, a zero is listed with both. The ranges are right either way.

## Setting a goal
Give `--decay`, `--damping` or both, written as for `--width`. A root's damping is minus its real
part over its magnitude. A gain *meets the goal* if it's stable and every root does all that you
asked. A root that's exactly on a limit misses. The goal's ranges follow the stable ones:

    tmp/stable-gains examples/mirror.txt --decay 0.5 --damping 0.7
    ...
    Ranges with decay above 1/2 and damping above 7/10:
      111/320 < K < K_1

    Their endpoints:
      at K = 111/320 (0.346875), the decay falls to the goal
      at K = K_1, the damping falls to the goal
        96523/125000 < K_1 < 154437/200000
        0.772184 < K_1 < 0.772185

If some gain is stable but there's no such range, the report names each part of the goal that no
gain meets even alone. If it names neither, each can be met, but not at the same gain. With `--at`,
a stable gain gets a second line, which says that it meets the goal, or which part it misses first.

**Every root counts, even a hidden one. So one lightly damped resonance limits the damping at every
gain, even behind a notch.** A slow pole that a controller cancels limits the decay in the same way.

    tmp/stable-gains examples/notch.txt --damping 0.5
    ...
    Hidden factors:
      5 s^2 + s + 500 cancels between notch and mirror, and is stable, but MISSES THE GOAL
    ...
    Ranges with damping above 1/2:
      none
      no gain has enough damping

A factor that holds the gain may miss the goal only `at some gains`. The factor that's out of the
gain's reach is listed too, if it misses.

## Ranges in plain decimals
`--places N` adds a line under each range that has an end, stable or a goal's. The digits are those
of the true endpoints, whatever `--width` is. Nothing else in the report changes.

    tmp/stable-gains examples/mirror.txt --decay 0.5 --damping 0.7 --places 3
    ...
    Stable ranges:
      0 < K < 26/3
        0.000 < K < 8.666
    ...
    Ranges with decay above 1/2 and damping above 7/10:
      111/320 < K < K_1
        0.347 < K < 0.772

**Ends are rounded into the range, and not to the nearest,** so every gain between them is safe.
Rounding 26/3 to 8.667 would take in gains that aren't stable. As in any range, the ends themselves
are left out: 0.000 isn't stable here.

If a range is so narrow that its rounded ends would meet or cross, its line is one of these:
- `K = 0.350`, if that gain, which has N places, lies strictly inside the range. You can type it in.
- `too narrow for --places 0`, if there's no such gain. That's what the goal above gets with
  `--places 0`. Ask for more places to see such a range.

## How long it takes
There's no limit on a diagram's size, but the exact numbers grow quickly. Each group is judged
separately, for the ranges and for `--at`, so many small groups cost far less than one large one.
Blocks that are just numbers cost little. A goal costs more, and so does a gain that's in several
places in one group. These times are with three-digit decimals in every block, and each goal has
both `--decay` and `--damping`.

| Diagram | Ranges | Time |
|-|-|-|
| One loop of order 20 | stable | under a second |
| One loop of order 50 | stable | up to 20 seconds |
| A plant of order 16, with a block for each entry of its matrix | stable | under a second |
| 120 drives of order 3, or five of order 12, with one or all tuned | stable | up to a second |
| One loop of order 12, five that share the gain, or twenty of order 3 | a goal's | under a second |
| One loop of order 20 | a goal's | about 3 seconds |
| One loop of order 30 | a goal's | 40 to 70 seconds |
| Five loops of order 12, with the gain in two blocks of each | a goal's | under 2 seconds |
| Five loops of order 12, with the gain in every block | a goal's | up to 30 seconds |

`--at` stays quick with any of those goals. But two things can take minutes:
- **`--table` can take minutes for just twenty drives of order 3,** since it prints one table for
  the whole diagram.
- **A goal on many drives that are coupled into one group can take minutes.** Ten of the mirror's
  drives, joined by one shared lag into a group of order 31, take under a second for stability
  alone, and two to four minutes with both options.

## What else is proved, and what is only tested
The two gaps in [How far to trust it](#how-far-to-trust-it) apply to all of this too.

The tests' generated diagrams have up to four blocks, wired in any way. They're compared with a
plain model that works by Mason's rule, in src/model.tests. Fields of up to 120 drives, and
state-space plants up to order 16, are generated too, and have to be answered quickly. To run the
proofs and the tests, use `stet prove --thorough` and `stet test --thorough --scripts`.

### From the diagram to the polynomial
It's **only tested** that every line of the diagram counts, and that numbers and formulas are read
exactly. The same goes for the polynomial being the diagram's, with each factor that cancels, and
for an ill-posed loop being refused, whatever comes before or after it.

### The exact test and the Routh table
It's **proved** that:
- A gain passes the exact test just when the whole diagram's polynomial meets Routh's criterion
  there, and no block was found to divide by zero.
- The whole diagram meets the criterion just where every group does.
- At every gain, the first column of the Routh table gives the criterion's verdict.
- The criterion gives the textbook's rules on the coefficients, up to the third order.

It's **only tested** that the criterion passes every polynomial whose roots all have negative real
parts. So are finding the gains at which a formula divides by zero, and turning the table into the
textbook's form for `--table`.

### Ranges and their endpoints
It's **checked on every run** that each bracket is no wider than was asked for, and that the
polynomial that defines its endpoint changes sign across it, or is zero at an exact endpoint.

It's **only tested** that:
- That's the right polynomial and the right root, and a bracket holds just one endpoint.
- No stable gain is left out of the ranges, so `none` means that there's none. That relies on
  Orlando's formula and Descartes' rule of signs to find each gain where the verdict could change.
  So does the belief that the checks on every run never fail.
- Working group by group gives the ranges and causes that one table for the whole diagram would, and
  the same brackets, unless those would be tighter than was asked for.
- The whole report is printed, with the right exit code. Its ranges are the ones that were checked,
  at the width and places that you gave.

### Goals
It's **proved** that:
- `--at` finds that a gain meets a goal just when it passes the exact test, and every group passes
  the criterion for each part of the goal. So every gain that meets a goal is stable.
- At a gain that meets a goal, every root of every group has the damping and the decay that you
  asked for. For decay, the proof moves the roots right by RATE, and shows that they're still
  stable.
- The criterion for damping gives the textbook's rules on the coefficients, up to the second order.

It's **checked on every run** that every gain inside a goal's range meets the goal by the same test
as `--at`, and so is stable. This too covers the whole range, and a bracket's inner end.

It's **only tested** that:
- No gain that meets a goal is left out of its ranges, and the two criteria pass every polynomial
  whose roots are within their limits. The model judges damping by another method, and works on the
  whole diagram's polynomial, so this also tests that the groups' roots are all the roots, hidden
  ones included.
- The causes at a goal's endpoints, and the parts that no gain meets, are the right ones.

### Hidden factors
It's **proved** that a cancelled factor that's marked neither NOT STABLE nor MISSES THE GOAL meets
the goal at every gain.

It's **only tested** that:
- The factors that cancel are the model's, and an unstable one is reported and leaves no range,
  wherever it's put in a diagram.
- A block that feeds no other never changes what's listed between them.
- The choice between a hidden factor's warnings is right, and so is the warning on the factor that's
  out of the gain's reach.

### Rounded ranges
It's **proved** that, whatever the width, each end that `--places` rounds is less than one unit in
its last place from the endpoint that was found. Two rounded ends never meet or cross, and a range
is only called too narrow if no gain with N places is strictly between its endpoints.

It's **checked on every run** that every gain inside a rounded range is stable, and under a goal's
range meets the goal. So is the one in a line such as `K = 0.350`, even if it's inside a bracket.

It's **only tested** that `--places` just adds its lines, and changes nothing else in the report.
