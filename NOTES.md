# Notes

## Open questions about the spec
None.

## Rules that must always hold
1. Every gain that the report offers passes the exact test, which is of the whole diagram. That goes
   for a stable range, a goal's range, a bracket's inner end and a `--places` line. One that's
   offered for a goal meets that goal, and no gain meets a goal unless it's stable.
2. A loop that oscillates forever is never called stable.
3. A factor that cancels between two blocks is still reported if it's unstable or misses the goal,
   whichever groups they're in, and its roots still count.
4. No gain that passes the exact test is left out of the stable ranges, and none that meets a goal
   is left out of the goal's. So `--at` agrees with both.
5. An endpoint is either exact, or lies inside a bracket that's no wider than I asked for.
6. No number that I type is rounded, and a formula that could be read two ways is refused.
7. Adding a block that feeds none of the others never changes which cancellations are listed between
   the others.
8. `--places` only adds lines, and they don't depend on `--width`. Each end that it rounds is less
   than one unit in its last place from the true end, and no two meet or cross. Where they would,
   the line gives the one gain with N places that's strictly inside the true range, or says `too
   narrow` just if there's none.

## Other rules

### Diagrams
- Time is continuous. Blocks are in s, and there are no sampled blocks or pure delays.
- A block may have more zeros than poles, as an ideal PID controller does.
- Inside one block, sums and quotients of fractions are put over their least common denominator,
  so `1/s + 1/s^2` has two poles. Nothing else cancels: `(s - 1) / (s - 1)` is unstable.
- A diagram is refused as ill-posed if some group's own polynomial has fewer roots than its blocks
  have poles, whatever the other groups hold.
- A line, and so a comment, ends at any of Unicode's line breaks, such as a lone CR or a form feed.
- A gain can't be named `s`, `e` or `E`, or begin like an exponent, as `e3` and `E2x` do.
- A power is a whole number from 0 to 2^32 - 1, a number's exponent fits in 32 bits, and a formula
  nests at most 500 deep.

### Which gains are stable
- Negative gains count. The ranges cover every real gain.
- Every block counts, even one outside all loops. An unstable one leaves no stable range.
- A gain where the polynomial loses its highest power of s is never stable, even in the odd case
  where it does settle, such as the block `1 / (K s + 1)` at K = 0.
- A gain is never stable if any part of a formula then divides by zero for every s, even a part that
  could be simplified away: `1 / (1 / K)` leaves out K = 0.

### Hidden factors
- A cancellation is listed, stable or not, if one block's zero is a pole of a block before or after
  it, or of itself. The zero may be in another group. A near miss isn't one.
- A factor needn't be named if it cancels at just one gain, as a zero `s - K` and a pole `s - 1` do,
  or if it holds the gain and cancels across parallel paths or against an inner loop. It still
  counts in the verdict.
- Each listed pair explains one root. So if two zeros at s = 0 match one integrator, and a meter
  elsewhere has another, both pairs are listed, and the meter's `s` isn't reported as out of the
  gain's reach.
- Other roots that no gain moves are listed as one factor, and only if it isn't stable or misses the
  goal. It's listed whole, even if only some of its roots are at fault.
- A hidden factor is judged by itself, over every gain, even with `--at`. A line that says NOT
  STABLE says nothing of the goal.

### The rest of the report
- The polynomial is scaled to the smallest whole numbers, with a positive leading term.
- The Routh table ends early at a row that starts with 0 at every gain.
- A goal's endpoint has the first cause that's true there: a block divides by zero, the highest
  power drops out, a root reaches s = 0, the decay falls to the goal, the damping falls to the goal.
- A goal's irrational endpoints are numbered on from the stable ranges', even where that gives a
  gain a second name.
- A bracket's ends are neighboring decimals. It's tighter than asked for only where that keeps it
  clear of the next gain at which the verdict could change. For a goal's bracket that's the verdict
  on the goal, so it may overlap a stable range's bracket.
- A `--places` line may leave out good gains near an end. Rule 4 is about the exact line above it.
- Rounded ends that are one unit apart keep their line, as in `0.0 < K < 0.1`, though no gain with
  so few places is between them.

### Time
- These take a few seconds at most, with or without `--at`: a field of 120 separate drives of order
  3, whichever of them hold the gain, and a state-space plant up to order 16 with three-digit
  decimals and the gain in one place, in whatever order its blocks are listed.
- A slip such as `s^4000000000` or `1e2000000000` runs until it's stopped or memory runs out.
