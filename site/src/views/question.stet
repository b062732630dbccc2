// The question about a traced trail, and then its answer.
import ../lab
import ../measurement { Measurement }
import ../quiz { Question }
import ./scrolling { Landmark }
import ./verdict { Verdict }
import ./wording

pub view Quiz(measurement: Measurement) {
  <div id={Landmark.quiz.name} class="quiz" aria-live="polite" tabindex="-1">
    if lab.answer is some(answer) {
      <Verdict answer={answer} measurement={measurement}/>
    } else if lab.question is some(question) {
      <Choices question={question}/>
    } else {
      <h2>"Not enough to go on"</h2>
      <p>{wording.advice(measurement.reading)}</p>
    }
  </div>
}

view Choices(question: Question) {
  <h2>"What made it?"</h2>
  <div class="choices">
    for kind in question.choices() {
      <button on.click={lab.guess(kind)}>{kind.title}</button>
    }
  </div>
}
