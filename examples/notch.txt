# The notch matches the mirror's resonance exactly. That hides the ringing, and doesn't damp it.
gain K
input target

block notch  = K (s^2 + 0.2 s + 100) / (s + 10)^2 <- target - mirror
block mirror = 100 / (s (s^2 + 0.2 s + 100))      <- notch
