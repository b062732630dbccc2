// What to do next, and what has been measured.
import ../lab
import ../measurement { Measurement }
import ./checklist
import ./notice { Notice }
import ./question { Quiz }
import ./scrolling { Landmark }
import ./wording

pub view Notebook() {
  <section
    id={Landmark.notebook.name}
    class="notebook"
    aria-label="Notebook"
    style.min-height="{scrolling.least_notebook_height}px"
  >
    if lab.measured is some(measurement) {
      <Figures measurement={measurement}/>
      if lab.pen is none {
        <Quiz measurement={measurement}/>
      }
    } else if lab.is_frozen {
      <h2>"Trace a trail"</h2>
      <p>"Drag along one from end to end, to measure its length and its bend."</p>
    } else {
      <h2>"Something just passed through"</h2>
      <p>"Each thread of mist marks the path of a particle that's far too small to see."</p>
      <ul>
        <li>"Turn the magnet to bend their paths."</li>
        <li>"Drag in a plate or a source from the bench. A plate turns by its rings."</li>
        <li>"Press on the glass to use up the vapor."</li>
        <li>"Freeze a frame with " <kbd>"F"</kbd> ", and trace a trail."</li>
        <li>
          <button class="link" on.click={checklist.bring_into_view()}>
            "Try the four experiments."
          </button>
        </li>
      </ul>
    }
    <Notice/>
  </section>
}

view Figures(measurement: Measurement) {
  (reading, plates) = (measurement.reading, wording.plates(measurement.clues))

  <dl id={Landmark.figures.name} class="figures">
    <dt>"Length"</dt>
    <dd>{wording.length(reading)}</dd>
    <dt>"Radius"</dt>
    <dd>{wording.radius(reading)}<small>{wording.radius_as_seen(reading)}</small></dd>
    <dt>"Turning"</dt>
    <dd>{wording.turning(reading)}<small>{wording.turning_hint(reading)}</small></dd>
    if not plates.is_empty() {
      <dt>"Plate"</dt>
      <dd class="plate">
        {plates}
        if measurement.sides is some(sides) { <small>{wording.both_sides(sides)}</small> }
      </dd>
    }
  </dl>
}
