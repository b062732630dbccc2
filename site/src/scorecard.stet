// The visitor's answers so far.
import ./kinds { Kind }

pub data Answer { guess: Kind, maker: Kind }

pub fn Answer.is_right(self) -> Bool { @guess == @maker }

// Answers about this chamber are kept by their trail's id. Those that were `carried` over a reload
// are about trails that are gone.
pub type Scorecard {
  pub readonly carried: List<Answer>,
  pub readonly answers: Map<u32, Answer> = Map(),
}

pub fn Scorecard.new(take carried: List<Answer> = []) -> Scorecard { Scorecard { carried } }

// Only the first guess at a trail counts.
pub fn Scorecard.record(edit self, trail: u32, answer: Answer) {
  claim every id, earlier in old @answers { @answers.get(id) == earlier }
  claim if not (old @answers).has(trail) { @answers.get(trail) == answer }
  claim @answers.size == old @answers.size + if (old @answers).has(trail) { 0 } else { 1 }
  claim identical(@carried, old @carried)

  if not @answers.has(trail) { @answers[trail] = answer }
}

pub fn Scorecard.all(self) -> List<Answer> { @carried + @answers.values() }

pub fn Scorecard.total(self) -> Int {
  claim result == @all().size

  @carried.size + @answers.size
}

pub fn Scorecard.right_count(self) -> Int { @all().count(answer => answer.is_right()) }

// The kinds that she has named correctly at least once.
pub fn Scorecard.named(self) -> List<Kind> {
  claim every kind: Kind {
    result.has(kind)
      == ((any answer in @carried { answer.guess == kind and answer.maker == kind })
        or any _, answer in @answers { answer.guess == kind and answer.maker == kind })
  }

  given = @all()
  Kind.all.filter(kind => given.any(answer => answer.is_right() and answer.maker == kind))
}

test "a second guess at a trail changes nothing" {
  var card = Scorecard()
  card.record(1, Answer { guess: :muon, maker: :proton })
  card.record(1, Answer { guess: :proton, maker: :proton })
  card.record(2, Answer { guess: :alpha, maker: :alpha })
  expect card.right_count() == 1 and card.answers.size == 2 and card.named() == [:alpha]
}
