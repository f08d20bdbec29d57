import ./challenge { Challenge }
import ./design { Face }
import ./run { Shakes }
import ./samples { Sketch }

test "the middle 90% leaves out a twentieth of the trials at each end" {
  // Ten trials ring on each shake from 1 to 50.
  tally = Tally { times: List.filled_by(500, trial => Shakes.of(trial / 10 + 1)) }
  expect spread(tally) == "Median 25. The middle 90%: 3 to 48."
}

test "the median is given whenever at least half of the trials rang" {
  (silent, expected) = each(
    (25, "Median 25. The middle 90%: 3 to 48."),
    (26, "Median 25. 26 trials were still silent after 60 shakes."),
    (250, "Median 25. 250 trials were still silent after 60 shakes."),
    (251, "251 trials were still silent after 60 shakes."),
  )
  rung = List.filled_by(500 - silent, trial => Shakes.of(trial / 10 + 1))
  expect spread(Tally { times: rung + List<Shakes?>.filled(silent, none) }) == expected
}

test "a chance is never rounded to a certainty" {
  expect [0.0004, 0.5, 0.9996].map(chance) == ["under 0.1%", "50.0%", "over 99.9%"]
}

test "fewer dice are advised just when the challenge allows a count that would ring" (
  sketch: Sketch,
  challenge: Challenge,
) {
  var design = sketch.build(), would_help = false
  odds = Odds(design)
  if odds.typical_time() is none {
    for quota in 1..sketch.quota {
      design.set_quota(quota)
      if challenge.terms().quota is some(fixed) and quota != fixed { continue }
      would_help = would_help or Odds(design).typical_time() is not none
    }
  }

  expect crossing(odds, challenge.terms()).contains("fewer dice") == would_help
}

// Tries the machine with every count that usually rings.
fn expect_true_lessons(take design: Design) {
  for quota in 1..=100 {
    design.set_quota(quota)
    odds = Odds(design)
    if odds.typical_time() is none { return }
    silent = 1.0 - List.filled_by(61, shake => odds.ringing_on(shake)).sum()
    words = crossing(odds, Challenge.about_thirty.terms())
    expect words.starts_with("It tends to ring around shake ")
    expect words.contains("silent") == (silent > 0.05)
      and words.contains("luck") == (silent <= 0.05)
    if words.cut_text(" But ").1 is some(rest) {
      expect rest.cut('%').0.to_float() is some(said) and said.is_near(100.0 * silent, 0.0501)
    }
  }
}

test "the lesson gives the silent share just when it's over 5%, and only otherwise speaks of luck" (
  sketch: Sketch,
) {
  expect_true_lessons(sketch.build())
}

test "silent runs come first in a stream, a middling flow and a trickle" {
  expect_true_lessons(
    notation.literal(
      each(
        "BBBPPP-BBBBBB-1",
        "AAAABP-BBBBBB-1",
        "AAAAAB-BBBBBC-CCCCCD-DDDDDE-EEEEEF-FFFFFG-GGGGGH-HHHHHP-1",
        "AAAAAB-BBBBBP-1",
      )
    )
  )
}

test "a machine that nearly always rings has the lesson of its flow" {
  (design, ending) = each(
    ("AAAAAB-BBBBBP-50", "per shake. In a stream like that, one die's luck hardly matters."),
    ("AAAAAP-100", "per shake. That's a trickle, so the luck of a few dice decides the time."),
  )
  expect crossing(Odds(notation.literal(design)), Challenge.about_thirty.terms()).ends_with(ending)
}

test "a five and a six don't read as fifty-six" {
  expect chutes(notation.literal("AAAABB-ABBBBP-90")) == "A: 5,6→B · B: 1→A; 6→pan"
}

test "someone who reads each number as one face can rebuild the design" (sketch: Sketch) {
  machine = sketch.build()
  var rebuilt = ""
  for tray in chutes(machine).split_text(" · ") {
    (name, some(ways)) = tray.cut_text(": ") else panic("no tray")
    var exits = List<Text>.filled(6, name)
    for way in ways.split_text("; ") {
      if way == "none" { continue }
      (numbers, some(to)) = way.cut_text("→") else panic("no arrow")
      for number in numbers.split(',') {
        face = Face.of(number.to_int() else 0) else panic("not a face")
        exits[face - 1] = if to == "pan" { "P" } else { to }
      }
    }

    rebuilt.add("{exits.join("")}-")
  }

  expect "{rebuilt}{machine.quota}" == notation.write(machine)
}
