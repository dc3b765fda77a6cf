# Reviews

## 2027-01-08, at 2b157cf
I found no wrong answer and no crash. Two things take minutes where seconds would do.

### Bugs
Both show on a field of 120 independent drives of order 3:

    { echo "gain K"
      for n in $(seq 101 220); do
        echo "block d$n = K / (s (0.$n s + 1) (0.0$n s + 1)) <- -d$n"
      done
    } > field

1. **`--at` takes minutes on a field whose ranges take seconds.**
   - Input: `stable-gains field --at 2.345`.
   - Right answer: `stable`, in seconds. Without `--at`, the program decides every gain of the same
     file in 1.7 s, and prints `0 < K < 50`. README.md presents `--at` as the quick test.
   - What it did: it printed `stable` after 212 s. The first 20 drives take 0.07 s, the first 60
     take 11 s, and the first 100 take 100 s.
2. **The ranges take minutes if one drive is tuned and the others have set gains.**
   - Input: `sed '3,$s/= K/= 2.345/' field > one-tuned`, and then `stable-gains one-tuned`.
   - Right answer: `0 < K < 11000/101`, in seconds. README.md says that each group's ranges are
     found separately, and the same field with K in every drive takes 1.7 s.
   - What it did: it printed that range after 162 s. With 100 drives it takes 71 s.

### For the owner to decide
README.md or NOTES.md names each of these, so they aren't counted as bugs. I saw each one.
- **A quotient inside one block loses an unstable pole, with no warning.**
  `block a = K / (s - 1) / ((s + 2) / (s - 1)) <- -a` gets `K > -2`. Written as
  `K / (s - 1) * ((s - 1) / (s + 2))`, it gets NOT STABLE and `none`. With `s^2 + 1` for `s - 1`,
  the quotient calls a hidden endless oscillation stable. Should the report name a dropped pole?
- **So does a sum,** and only NOTES.md tells of that. `K (1 / (s - 1) + 2 / (s - 1))` in the same
  loop gets `K > 1/3`. The two paths as separate blocks get NOT STABLE and `none`.
- **`--places` can print an end that isn't safe to type in.** In the mirror's `0.000 < K < 8.666`,
  8.666 is stable and 0.000 isn't, though they look alike. With `--decay 0.5 --damping 0.7
  --places 0` the goal's line is `1 < K < 0`, which could be read as 0 to 1. Only about 0.347 to
  0.772 meets that goal. NOTES.md asks about this second case.
- **Coupled drives are slow with a goal.** Ten of the mirror's drives, joined into one group of
  order 31 by a shared `0.01 / (0.2 s + 1)`, take 0.7 s. With `--decay 0.013 --damping 0.317` they
  take 254 s. Twenty, with no goal, hadn't finished after 120 s.
- **A sound block can be blamed.** With `z = K (s - 1) / (s + 2) <- -q`, `p = 1 / (s - 1) <- z` and
  `q = 3 / (s - 1) <- p - q`, the report says that `s - 1` cancels between z and q too, though q's
  own loop has moved that pole. The verdict is right.
- **Some unstable cancellations aren't named,** though SPEC.md makes no exception: a zero `s - K`
  with a pole `s - 1`, even with `--at 1`, and the difference of two parallel `1 / (s - K)` blocks.
  The verdicts are right.

### What I tried
- About 3,300 random diagrams of up to six blocks, with repeated, unstable and undamped factors,
  the gain in several places, and mixed goals, widths and places. I compared them with SymPy's
  determinant and with roots to 80 digits. The polynomials, brackets, rounded ends and warnings on
  fixed factors all agreed. So did the ranges and `--at`, in about 52,000 trials that included the
  gains at and beside each endpoint. `--places` only ever added its lines.
- Ranges that share an irrational end, are 1e-15 wide or only touch a goal; roots exactly on a
  limit; zero pivots, a dropped order, division by zero and loops with no dynamics.
- Odd text: a byte-order mark, CR LF, Arabic and accented names, decimal commas, Unicode signs,
  formulas with two readings, deep nesting, and badly written values for `--at` and `--places`.
- The mirror's file cut at every byte, given twice over, and reached through a link and a pipe, and
  the report piped back in.
- One loop of order 50, loops of 200 blocks, 16-digit coefficients, time constants from 1e-9 to 1e3,
  `--width 1e-1000`, and fields of up to 300 drives. The times in README.md that I tried hold.

## 2027-01-08, at 15611bd
A second review of the same code, which looks where the first didn't. I found no wrong answer and no
crash. One more thing takes minutes where seconds would do.

### Bugs
1. **A loop of order 16 takes seven minutes if it's drawn in state-space form.** A wire has no
   weight, so each entry of the matrix gets a block that's just a number. That makes 273 blocks:

       n=16
       { echo "gain K"
         echo "block amp = K <- -x$n"
         for i in $(seq $n); do
           sum=; [ $i = 1 ] && sum=amp
           for j in $(seq $n); do
             echo "block a${i}_$j = 0.$((101 + (37 * i * i * j + 91 * j * j) % 899)) <- x$j"
             sum="$sum - a${i}_$j"
           done
           echo "block x$i = 1 / (s + 5) <- $sum"
         done
       } > states

   - Input: `stable-gains states`.
   - Right answer: stable for K below about 73.39457, in seconds at most. The gain is in one place,
     and README.md says that with three-digit decimals a loop of order 20 takes a fraction of a
     second. The same plant written as one block gets the same report, byte for byte, in under
     0.1 s, and SymPy finds that block from the matrix in under 0.1 s.
   - What it did: it printed that report after 430 s. With n = 10 it takes 3.6 s, with 12 it takes
     22 s, and with 14 it takes 108 s. `--at 1` is no quicker: 108 s with n = 14.

### For the owner to decide
README.md or NOTES.md names each of these, and the first review doesn't list them. I saw each one.
- **`--table` holds up the whole report on a small field.** The first 20 drives of the first
  review's `field` take under 0.1 s. With `--table`, nothing had been printed when I stopped it at
  300 s. SPEC.md puts the table at the center. Would one for each group do?
- **A gain that settles can be called not stable.** With K as a delay, in Padé's form,
  `block a = (2 - K s) / ((2 + K s) (s + 1)) <- -a` at K = 0 is a loop with no delay, whose one root
  is -2. `--at 0` prints `not stable: the highest power of s drops out`, and exits with 1.
- **Two ways to write one closed loop get opposite verdicts.** `K / (s - 1) / (1 + K / (s - 1))`
  gets `K > 1`, but `K / (s - 1) * (1 / (1 + K / (s - 1)))` gets NOT STABLE and `none`. This is the
  other side of the first review's quotient, and it errs on the safe side.

### What I tried
- About 12,000 random diagrams of up to three blocks, rich in factors that hold the gain, each with
  both goals. All of these agreed with what I worked out separately:
  - every printed entry of `--table`, against a textbook's table in SymPy;
  - the causes at 36,000 endpoints, of all six kinds, against roots to 60 digits;
  - the warnings on 3,000 cancelled factors that hold the gain, against their roots at 56 gains;
  - the `no gain has enough` lines, against a run with that part of the goal alone.
- In those diagrams, shuffling the blocks changed no line of the report, and adding a meter changed
  no cancellation between the others.
- For time alone, other shapes of real models: Padé delays up to order 14 with K as the delay, 12
  lightly damped modes in parallel, a shaft of 20 masses drawn from gains and integrators, 60 PI
  loops in series, drives that differ by 1e-40, goals with 16 digits, and a chain of 3,000 blocks.
  Each took under 15 s. Identical coupled drives are slow with a goal, as the first review found.
- Options given twice, misspelled or left empty, two files, a folder, a file name that isn't UTF-8,
  and files in UTF-16 and Latin-1 or with a NUL, which are refused.
- Blocks named `K` or `s`, a block of 0, a summing junction that feeds itself, and a zero that only
  appears once a sum is worked out.
