const spiral = Reading {
  length: 300,
  is_whole: false,
  bend: :radius(50),
  field: -60,
  curl: :clockwise,
}

fn lines(reading: Reading) -> List<Text> {
  [
    length(reading),
    radius(reading),
    radius_as_seen(reading),
    turning(reading),
    turning_hint(reading),
  ]
}

expect lines(spiral) == [
  "at least 300 mm",
  "30 mm at full magnet",
  "It measures 50 mm with the magnet at 60%.",
  "clockwise as it slows",
  "In the field it met, positive charges turn counterclockwise.",
]

expect lines(Reading { length: 40, is_whole: true, bend: :wider_than(160), field: 50 }) == [
  "40 mm, end to end",
  "over 80 mm at full magnet",
  "It looks straight with the magnet at 50%.",
  "unknown",
  "That takes a wide curl that clearly tightens.",
]

expect lines(Reading { ..spiral, field: 15 })
  == ["at least 300 mm", "unknown", "The magnet was too weak when it passed.", "unknown", ""]

test "a scrap is blamed on how little shows, whatever the magnet was doing" {
  scrap = Reading { length: 9, is_whole: false, bend: :unknown, field: each(0, 80) }
  reason = "Too little of the trail shows in one piece."
  expect lines(scrap) == ["at least 9 mm", "unknown", reason, "unknown", ""]
  expect advice(scrap).starts_with(reason)
}

expect advice(spiral).starts_with("These figures could mislead")
expect advice(Reading { ..spiral, length: 20, field: 0 }).contains("Turn up the magnet")
