# Notes

## Open questions about the spec
- **Is a gain stable if the polynomial loses its highest power of s there?** A root passes through
  infinity at such a gain, and the loop is usually ill-posed. It's never called stable, even in
  the odd case where it does settle, such as the block `1 / (K s + 1)` at K = 0. A diagram that is
  ill-posed at every gain is refused.
- **Do negative gains count?** Yes. The ranges cover every real gain.
- **Is time continuous?** Yes. Blocks are in s, and there are no sampled blocks or pure delays.

## Rules that must always hold
1. Every gain inside a range called stable passes the exact test.
2. A loop that oscillates forever is never called stable.
3. An unstable factor that cancels between two blocks is still reported.
4. No gain that passes the exact test is left out of the ranges.
5. An endpoint is either exact, or lies inside a bracket that's no wider than I asked for.
6. No number that I type is rounded, and a formula that could be read two ways is refused.
