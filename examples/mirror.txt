# A mirror drive: an amplifier, a motor and a position sensor in one loop.
gain K
input target

block amplifier = K                   <- target - sensor
block motor     = 1 / (s (0.5 s + 1)) <- amplifier
block sensor    = 1 / (0.15 s + 1)    <- motor
