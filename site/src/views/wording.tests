import ../bench { Metal }
import ../clues { Crossing }
import ../quiz
import ../reading { Bend, Curl }

const spiral = Reading {
  length: 300,
  is_whole: false,
  bend: :radius(50),
  field: -60,
  curl: :clockwise,
}

fn lines(reading: Reading) -> List<Text> {
  [
    length(reading),
    radius(reading),
    radius_as_seen(reading),
    turning(reading),
    turning_hint(reading),
  ]
}

expect lines(spiral) == [
  "at least 300 mm",
  "30 mm at full magnet",
  "It measures 50 mm with the magnet at 60%.",
  "clockwise as it slows",
  "In the field it met, positive charges turn counterclockwise.",
]

expect lines(Reading { length: 40, is_whole: true, bend: :wider_than(160), field: 50 }) == [
  "40 mm, end to end",
  "over 80 mm at full magnet",
  "It looks straight with the magnet at 50%.",
  "unknown",
  "That takes a wide curl that clearly tightens.",
]

expect lines(Reading { ..spiral, field: 15 })
  == ["at least 300 mm", "unknown", "The magnet was too weak when it passed.", "unknown", ""]

test "a scrap is blamed on how little shows, whatever the magnet was doing" {
  scrap = Reading { length: 9, is_whole: false, bend: :unknown, field: each(0, 80) }
  reason = "Too little of the trail shows in one piece."
  expect lines(scrap) == ["at least 9 mm", "unknown", reason, "unknown", ""]
  expect advice(scrap).starts_with(reason)
}

expect advice(spiral).starts_with("These figures could mislead")
expect advice(Reading { ..spiral, length: 20, field: 0 }).contains("Turn up the magnet")

// The least and the most that these words allow, whether they're the notebook's or the guide's.
fn allowed_by(words: Str) -> (Int, Int) {
  numbers =
    words.replace("–", " ").replace("+", " ").words().list().filter_map(word => word.to_int())
  unlimited = Int.max_value()
  match numbers {
    [] => (0, unlimited)
    [least, most] => (least, most)
    [number] if words.starts_with("over") => (number + 1, unlimited)
    [number] if words.starts_with("under") => (0, number - 1)
    [number] if words.starts_with("at least") or words.has('+') => (number, unlimited)
    [number] if words.starts_with("up to") => (0, number)
    [number] => (number, number)
    else => panic("there are too many numbers")
  }
}

fn agree(notebook: Str, guide: Str) -> Bool {
  (measured, listed) = (allowed_by(notebook), allowed_by(guide))
  measured.0 <= listed.1 and listed.0 <= measured.1
}

// What a visitor would make of a reading, who has only the page's words to go by.
fn fits_as_printed(seen: Reading, kind: Kind) -> Bool {
  way = turning(seen).cut(' ').0
  turns_as_positive = turning_hint(seen).ends_with(" {way}.")
  agree(length(seen), span(kind.shortest, kind.longest))
    and agree(radius(seen), span(kind.tightest, kind.widest))
    and (way == "unknown" or turns_as_positive == kind.is_positive)
}

// Each of these figures in the guide, and the numbers on either side of it.
fn around(limits: [Int]) -> List<Int> {
  limits.flat_map(limit => [limit - 1, limit, limit + 1]).filter(near => 0 <= near < 1000)
}

test "just one listed answer fits the figures that are printed, and it's the right one" {
  (field, is_whole) = (each(-100, -20, 0, 15, 80), each(false, true))
  curl: Curl? = each(none, some(:clockwise), some(:counterclockwise))
  var asked = 0
  for full in around(Kind.all.flat_map(kind => [kind.tightest, kind.widest])) {
    size = (full * 100).ceil_div(max(field.abs(), 20))
    for bend in [Bend.radius(size), :wider_than(size)] {
      for long in around(Kind.all.flat_map(kind => [kind.shortest, kind.longest])) {
        seen = Reading { length: long, is_whole, bend, field, curl }
        for maker in Kind.all {
          for decoy in Kind.all {
            question = quiz.ask(seen, maker, [decoy]) else continue
            expect question.choices().filter(kind => fits_as_printed(seen, kind)) == [maker]
            asked += 1
          }
        }
      }
    }
  }

  expect asked > 0
}

fn coil_of(size: kinds.Millimeters, field: Field) -> Reading {
  Reading { length: 30, is_whole: true, bend: :radius(size), field }
}

test "a coil that measures 4 mm at 20% is under 1 mm at full magnet, and one of 5 mm is 1 mm" {
  expect radius(coil_of(4, 20)) == "under 1 mm at full magnet"
  expect radius_as_seen(coil_of(4, 20)) == "It measures 4 mm with the magnet at 20%."
  expect radius(coil_of(5, 20)) == "1 mm at full magnet"
}

test "a measured radius is given in whole millimeters, or as under 1 mm, and never as 0" {
  for field in -100..=100 {
    if field.abs() < 20 { continue }
    for size in 0..=12 {
      coil = coil_of(size, field)
      figures = [(radius(coil), size * field.abs() / 100), (radius_as_seen(coil), size)]
      for (line, rounded) in figures {
        words = line.words().list()
        expect not words.has("0")
        expect if rounded == 0 { line.contains("under 1 mm") } else { words.has("{rounded}") }
        expect words.has("under") == (rounded == 0)
      }
    }
  }
}

// What looks straight has no measured radius, and may be as wide as you like.
expect radius(Reading { ..spiral, bend: :wider_than(4), field: 20 }) == "over 0 mm at full magnet"

test "the Plate line lists each thing once, with Through first, and in the bench's order" {
  seen = Clues {
    crossings: [Metal.lead, :aluminum, :lead].map(metal => Crossing { metal, after: 1 }),
    made_in: :lead,
    stopped_in: :copper,
  }

  expect plates(seen) == "Through aluminum · Through lead · Ends at copper · Ends at lead"
  expect plates(Clues { began_in: :lead, stopped_in: :lead }) == "Ends at lead"
  expect plates(Clues {}) == ""
}
