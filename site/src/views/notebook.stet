// What to do next, and what has been measured.
import ../reading { Reading }
import ../study
import ./question { Quiz }
import ./wording

pub view Notebook() {
  <section class="notebook" aria-label="Notebook">
    if study.measured is some(measurement) {
      <Figures reading={measurement.reading}/>
      if study.pen is none { <Quiz reading={measurement.reading}/> }
    } else if study.is_frozen {
      <h2>"Trace a trail"</h2>
      <p>"Drag along one from end to end, to measure its length and its bend."</p>
    } else {
      <h2>"Something just passed through"</h2>
      <p>"Each thread of mist marks the path of a particle that's far too small to see."</p>
      <p>
        "Turn the magnet to bend them. Drag plates and sources from the bench into the box, and swing a plate by its end. Press on the glass to chill it, and use up the vapor there. Then freeze a frame, and work out what made each trail."
      </p>
    }
  </section>
}

view Figures(reading: Reading) {
  <dl class="figures">
    <dt>"Length"</dt>
    <dd>{wording.length(reading)}</dd>
    <dt>"Radius"</dt>
    <dd>{wording.radius(reading)}<small>{wording.radius_as_seen(reading)}</small></dd>
    <dt>"Turning"</dt>
    <dd>{wording.turning(reading)}<small>{wording.turning_hint(reading)}</small></dd>
  </dl>
}
