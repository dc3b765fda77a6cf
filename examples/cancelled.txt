# The filter's zero hides the mirror's unstable pole. On paper the loop is K / (s + 2).
gain K
input target

block filter = K (s - 1) / (s + 2) <- target - mirror
block mirror = 1 / (s - 1)         <- filter
