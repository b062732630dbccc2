// The question about a traced trail, and then its answer.
import ../lab
import ../measurement { Measurement }
import ../portraits { story_of }
import ../quiz { Question }
import ../scorecard { Answer }
import ./scrolling { Landmark }
import ./wording

pub view Quiz(measurement: Measurement) {
  <div id={Landmark.quiz.name} class="quiz" aria-live="polite" tabindex="-1">
    if lab.answer is some(answer) {
      <Verdict answer={answer} measurement={measurement}/>
    } else if lab.question is some(question) {
      <Choices question={question}/>
    } else {
      <h2>"Not enough to go on"</h2>
      <p>{wording.advice(measurement.reading)}</p>
    }
  </div>
}

view Choices(question: Question) {
  <h2>"What made it?"</h2>
  <div class="choices">
    for kind in question.choices() {
      <button on.click={lab.guess(kind)}>{kind.title}</button>
    }
  </div>
}

view Verdict(answer: Answer, measurement: Measurement) {
  (maker, told) = (answer.maker, wording.plate_story(measurement.clues, answer))

  <h2 class="verdict kind-{maker.name}">
    "{if answer.is_right() { "Yes," } else { "No, it was" }} {wording.one(maker)}"
  </h2>
  if not answer.is_right() and measurement.reading.objection_to(answer.guess) is some(objection) {
    <p class="objection">{wording.objection(objection, answer.guess)}</p>
  }
  if not told.is_empty() { <p class="plate-story">{told.join(" ")}</p> }
  <p>{story_of(measurement.trail)}</p>
}
