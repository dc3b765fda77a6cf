// Reports on diagrams of several drives.
import random
import server/scenarios { CommandResult, run_command }
import ../diagram
import ../helpers { diagram_text, fraction }
import ../main { plain_report, with_tool }
import ../reduction
import ../verdict
import ./printed

test "one drive is tuned among others that are set" with scenarios {
  input = """
    gain K
    block d101 = K / (s (0.101 s + 1) (0.0101 s + 1)) <- -d101
    block d102 = 2.345 / (s (0.102 s + 1) (0.0102 s + 1)) <- -d102
    block d103 = 2.345 / (s (0.103 s + 1) (0.0103 s + 1)) <- -d103
    block d104 = 2.345 / (s (0.104 s + 1) (0.0104 s + 1)) <- -d104
    block d105 = 2.345 / (s (0.105 s + 1) (0.0105 s + 1)) <- -d105
    block d106 = 2.345 / (s (0.106 s + 1) (0.0106 s + 1)) <- -d106
    """
  stdout = """
    Characteristic polynomial:
      235718991196451285796 s^18 + 150354505374884381270700 s^17 + 41279326148248208923725000 s^16 + (231074395840065960000000 K + 6368087807986170816636593625) s^15 + (122225409270711747000000000 K + 605207385901993541157202375000) s^14 + (26927760790542170250000000000 K + 36674984420302640398349218750000) s^13 + (3190067811867683516186250000000 K + 1432080763075289032353536390625000) s^12 + (219452103924077769100000000000000 K + 36442165167343651260797000000000000) s^11 + (8924407276217936217187500000000000 K + 626927190938566594591208593750000000) s^10 + (216769935068521271957656250000000000 K + 7563184456822543903019916347656250000) s^9 + (3366942559565730545156250000000000000 K + 65703732026589678666305214843750000000) s^8 + (35378823156840171617187500000000000000 K + 417239074716785122420019531250000000000) s^7 + (260420198541192325452539062500000000000 K + 1943580685079852398289931640625000000000) s^6 + (1364792482916419656250000000000000000000 K + 6581081103767804963779296875000000000000) s^5 + (5088159321222010742187500000000000000000 K + 15790712902690554951171875000000000000000) s^4 + (13227822346502645410156250000000000000000 K + 25487383796810343415478515625000000000000) s^3 + (22851406577149609375000000000000000000000 K + 24855406749516149365234375000000000000000) s^2 + (23624434336425781250000000000000000000000 K + 11079859703783691406250000000000000000000) s + 11079859703783691406250000000000000000000 K

    Stable ranges:
      0 < K < 11000/101

    Endpoints:
      at K = 0, a root reaches s = 0, so an error never dies away
      at K = 11000/101 (108.9108...), the loop oscillates forever

    """
  with_tool(() => {
    expect run_command("", input: input) == CommandResult { stdout }
  })
}

test "a set drive that isn't stable leaves no range, and is listed with the others" with scenarios {
  input = """
    gain K
    block d101 = K / (s (0.101 s + 1) (0.0101 s + 1)) <- -d101
    block d102 = 2.345 / (s (0.102 s + 1) (0.0102 s + 1)) <- -d102
    block d220 = 50 / (s (0.220 s + 1) (0.0220 s + 1)) <- -d220
    """
  stdout = """
    Characteristic polynomial:
      3210468921 s^9 + 856405517550 s^8 + 79398331600000 s^7 + (3147210000000 K + 3056707395612500) s^6 + (496765500000000 K + 54216601455625000) s^5 + (20645500000000000 K + 792741295937500000) s^4 + (260981125000000000 K + 8195391390625000000) s^3 + (4485931250000000000 K + 40857171875000000000) s^2 + (32715625000000000000 K + 73281250000000000000) s + 73281250000000000000 K

    Hidden factors:
      314721 s^6 + 49676550 s^5 + 2064550000 s^4 + 26098112500 s^3 + 448593125000 s^2 + 3271562500000 s + 7328125000000 is out of the gain's reach, and is NOT STABLE

    Stable ranges:
      none

    """
  with_tool(() => {
    expect run_command("", input: input) == CommandResult { exit_code: 1, stdout }
  })
}

test "a range may take its ends from different drives" with scenarios {
  input = diagram_text([
    "east = K (1 + 1 / s) / ((s - 1) (s^2 + 4 s + 16)) <- r - east",
    "west = K (1 + 1 / s) / ((s - 1) (s^2 + 4 s + 16)) <- r - west",
    "tilt = K / (s (s + 2) (s + 3)) <- west - tilt",
  ])
  stdout = """
    Characteristic polynomial:
      s^11 + 11 s^10 + 69 s^9 + (3 K + 241) s^8 + (24 K + 446) s^7 + (115 K + 96) s^6 + (3 K^2 + 230 K - 1376) s^5 + (15 K^2 + 156 K - 1024) s^4 + (47 K^2 - 592 K + 1536) s^3 + (K^3 + 9 K^2 + 64 K) s^2 + (2 K^3 - 26 K^2) s + K^3

    Stable ranges:
      K_1 < K < 30

    Endpoints:
      at K = K_1, the loop oscillates forever
        23315341/1000000 < K_1 < 11657671/500000
        23.315341 < K_1 < 23.315342
      at K = 30, the loop oscillates forever

    """
  with_tool(() => {
    expect run_command("", input: input) == CommandResult { stdout }
  })
}

test "drives whose ranges only touch leave none" with scenarios {
  input = diagram_text(["a = K / (s (s + 1) (s + 2)) <- r - a", "b = K / (s - 6) <- r - b"])
  stdout = """
    Characteristic polynomial:
      s^4 + (K - 3) s^3 + (3 K - 16) s^2 + (3 K - 12) s + K^2 - 6 K

    Stable ranges:
      none

    """
  with_tool(() => {
    expect run_command("", input: input) == CommandResult { exit_code: 1, stdout }
  })
}

test "drives that share an endpoint for different causes give the first cause" with scenarios {
  input = diagram_text(["a = K s / (s^2 + 1) <- r - a", "b = K / s <- r - b"])
  stdout = """
    Characteristic polynomial:
      s^3 + 2 K s^2 + (K^2 + 1) s + K

    Stable ranges:
      K > 0

    Endpoints:
      at K = 0, a root reaches s = 0, so an error never dies away

    """
  with_tool(() => {
    expect run_command("", input: input) == CommandResult { stdout }
  })
}

test "--at fails a field at the gain where one of its drives oscillates" with scenarios {
  input = """
    gain K
    block d101 = K / (s (0.101 s + 1) (0.0101 s + 1)) <- -d101
    block d102 = K / (s (0.102 s + 1) (0.0102 s + 1)) <- -d102
    block d103 = K / (s (0.103 s + 1) (0.0103 s + 1)) <- -d103
    block d220 = K / (s (0.220 s + 1) (0.0220 s + 1)) <- -d220
    """
  stdout = """
    Characteristic polynomial:
      34059864782889 s^12 + 12723067423180950 s^11 + 1844749040538550000 s^10 + (105267880967725000 K + 130522346612487500000) s^9 + (28375428492537500000 K + 4698174938862500000000) s^8 + (2676740611850000000000 K + 85227857412500000000000) s^7 + (114717953062500000000 K^2 + 104508607912500000000000 K + 794899437500000000000000) s^6 + (19280750500000000000000 K^2 + 1639557625000000000000000 K + 3616250000000000000000000) s^5 + (894416937500000000000000 K^2 + 10848750000000000000000000 K + 6250000000000000000000000) s^4 + (49758750000000000000000 K^3 + 10848750000000000000000000 K^2 + 25000000000000000000000000 K) s^3 + (3616250000000000000000000 K^3 + 37500000000000000000000000 K^2) s^2 + 25000000000000000000000000 K^3 s + 6250000000000000000000000 K^4

    Exact test at K = 50:
      not stable: some disturbance never dies away

    """
  with_tool(() => {
    expect run_command("--at 50", input: input) == CommandResult { exit_code: 1, stdout }
  })
}

table Shape | drives: Size | order: Size {
  many      | 20           | 3
  several   | 10           | 6
  few       | 5            | 12
}

// Drives that are `close` differ only in the last digit of their numbers.
type Likeness = different | close | same
data LagLoops { shape: Shape, likeness: Likeness, is_in_series: Bool, has_zeros: Bool, seed: u16 }

// Each drive is a loop of the gain and some lags, so it's stable at a small gain.
fn LagLoops.text(self) -> Text {
  var text = "gain K\ninput r\n", rng = random.new(@seed)
  for drive in 0..@shape.drives {
    if @likeness is not :different { rng = random.new(@seed) }
    offset = if @likeness is :close { 100 + drive } else { 100 }
    source: Text = if @is_in_series and drive > 0 { "d{drive - 1}_{@shape.order}" } else { "r" }
    text.add("block d{drive}_0 = K <- {source} - d{drive}_{@shape.order}\n")
    for at in 1..=@shape.order {
      above: Text = if @has_zeros { "(0.{offset + rng.below(880)} s + 1)" } else { "1" }
      below = "(1.{offset + rng.below(880)} s + 1)"
      text.add("block d{drive}_{at} = {above} / {below} <- d{drive}_{at - 1}\n")
    }
  }

  text
}

// It's the limit on a test's steps that fails a slow answer.
test "a field of drives is answered quickly, and as the whole diagram's exact test says" (
  loops: LagLoops,
) {
  drawn = diagram.parse(loops.text())
  found = printed.ranges(plain_report(drawn))
  range = found.first_where(each => each.holds(fraction(0, 1))) else panic("lags are stable")

  reduced = reduction.reduce(drawn)
  hair = fraction(1, 1_000_000)
  for end in range.ends() {
    // An exact end may be a long fraction, which would make the exact test slow.
    below = end.high.neg().round_down(hair).neg().sub(hair)
    for gain in [below, end.low.round_down(hair).add(hair)] {
      expect (gain, found.any(each => each.holds(gain)))
        == (gain, verdict.at(reduced, gain) is :stable)
    }
  }
}
