const curled = Reading { length: 200, is_whole: false, bend: :radius(40), field: 100 }
const stubby = Reading { length: 40, is_whole: true, bend: :wider_than(200), field: 100 }

fn choices_for(reading: Reading, maker: Kind) -> List<Kind> {
  ask(reading, maker, Kind.all)?.choices() else []
}

test "a positron is listed against an electron only when the trail shows its direction" {
  expect choices_for(curled, :electron) == [:electron, :muon, :proton]

  turning_left = Reading { ..curled, curl: :counterclockwise }
  expect choices_for(turning_left, :electron) == [:electron, :positron, :muon]
}

test "reversing the magnet reverses what a curl means" {
  turning_right = Reading { ..curled, curl: :clockwise }
  expect turning_right.objection_to(:electron) == :curls_the_other_way
  expect turning_right.objection_to(:positron) is none
  expect Reading { ..turning_right, field: -100 }.objection_to(:electron) is none
}

test "a short trail rules out long ones only if both its ends were seen" {
  expect stubby.objection_to(:muon) == :too_short
  expect Reading { ..stubby, is_whole: false }.objection_to(:muon) is none
}

test "a radius is judged as it would be with the magnet at full strength" {
  gentle = Reading { length: 100, is_whole: true, bend: :radius(150), field: 100 }
  expect gentle.fits(:proton) and gentle.objection_to(:electron) == :too_straight

  weak = Reading { ..gentle, field: -40 }
  expect weak.fits(:electron) and weak.objection_to(:proton) == :too_bent
}

test "a scrap of trail with the magnet off makes no question" {
  scrap = Reading { ..stubby, is_whole: false, field: 0 }
  expect choices_for(scrap, each(Kind.all)).is_empty()
}

test "a trail that's unlike its maker's entry in the guide makes no question" {
  expect choices_for(curled, :muon).is_empty()
}

test "a near miss isn't listed" {
  expect Reading { ..stubby, length: 61 }.objection_to(:alpha) is none
  expect Reading { ..stubby, length: 62 }.objection_to(:alpha) == :too_long
}

test "a trail that reads as over the widest radius in its maker's entry makes no question" {
  // That's over 250 mm at full magnet.
  proton = Reading { length: 64, is_whole: false, bend: :wider_than(313), field: 80 }
  expect choices_for(proton, :proton).is_empty()
  expect choices_for(Reading { ..proton, bend: :wider_than(312) }, :proton).has(:proton)
  expect choices_for(Reading { ..proton, bend: :radius(313) }, :proton).has(:proton)
}
