import random
import shading { vec2 }
import ../arrivals
import ../bench { Metal }
import ../chamber { Chamber }
import ../clues { Crossing }
import ../dice { scatter }
import ../helpers/setups { lay, send, top_metal }
import ../measurement { measure }
import ../photo

test "any answer hears what happened at each end that's at a plate" {
  answer = Answer { guess: each(Kind.all), maker: :electron }
  expect plate_story(Clues {}, answer).is_empty()
  expect plate_story(Clues { began_in: :copper }, answer) == ["It began in the copper."]
  expect plate_story(Clues { made_in: :lead, stopped_in: :aluminum }, answer)
    == ["A gamma ray made it in the lead.", "The aluminum stopped it."]
}

fn said_after(metals: [Metal], guess: Kind) -> List<Text> {
  seen = Clues { crossings: metals.map(metal => Crossing { metal, after: 1 }) }
  plate_story(seen, Answer { guess, maker: :muon })
}

test "a wrong guess hears of a plate that would have stopped it" {
  metal = each(Metal.all)
  expect said_after([metal], :alpha) == ["The {metal.name} would have stopped an alpha."]
  expect said_after([metal], :proton)
    == if metal == :aluminum { [] } else { ["The {metal.name} would have stopped a proton."] }
  expect said_after([metal], each(:electron, :positron, :muon)).is_empty()
  expect said_after([:lead, :aluminum], :proton) == ["The lead would have stopped a proton."]
}

// Each origin that these words give.
fn origins_in(words: Str) -> List<Text> {
  var origins = Metal.all
    .filter(metal => words.contains("in the {metal.name}") or words.contains("of the {metal.name}"))
    .map(metal => Text(metal.name))
  if words.contains("vapor") { origins.push("vapor") }
  if words.contains("roof") { origins.push("sky") }
  origins
}

test "whatever part of a stray is traced, and though its plate has moved, a verdict has no false origin" {
  set_time_limit(2m)
  (kind, metal) = (each(Kind.all), each(Metal.all))
  var rng = random.new(Int(kind) * 3 + Int(metal)), read_from_plate = 0
  for seed in 0..40 {
    var chamber = Chamber(seed)
    stray = arrivals.stray(edit rng, kind, 80)

    // It starts just inside a face or just outside, since an alpha that's deep in lead stays there.
    at = stray.at - stray.heading * metal.thickness / 2 + scatter(edit rng) * 0.4
    lay(edit chamber, :plate(metal), at, heading: vec2(-stray.heading.y, stray.heading.x))
    around = top_metal(chamber.bench, stray.at)
    origin: Str = if kind == :muon { "sky" } else { around?.name else "vapor" }

    send(edit chamber, [stray])
    if rng.chance(0.3) { lay(edit chamber, :plate(metal), at + 1) }
    spine = photo.spines_in(chamber)[0]
    for first in [0, 3] {
      found = measure(spine, first, spine.knots.size - 1) else continue
      told = plate_story(found.clues, Answer { guess: kind, maker: kind })
      words = "{told.join(" ")} {story_of(found.trail.particle)}"
      expect origins_in(words).all(given => given == origin)
      if kind == :proton and around is none { expect origins_in(words) == ["vapor"] }
      if around is not none { read_from_plate += 1 }
    }
  }

  expect read_from_plate > 0
}
