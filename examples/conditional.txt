# A drive that's unstable by itself. Too little gain fails to hold it, and too much makes it ring.
gain K
input target

block control = K (1 + 1 / s)                  <- target - drive
block drive   = 1 / ((s - 1) (s^2 + 4 s + 16)) <- control
