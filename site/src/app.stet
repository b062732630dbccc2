// The page: it steps the chamber 60 times a second, and draws it beside the notebook.
import browser
import gpu
import graphics
import shading { Vec2, mix, vec2 }
import widgets/toasts
import widgets/tooltips
import ./draw/marks { Mark }
import ./draw/scene
import ./droplet { ticks_per_second }
import ./lab
import ./quiz
import ./scorecard { Scorecard }
import ./stage
import ./study { Study }
import ./views/checklist { Checklist }
import ./views/controls { Controls }
import ./views/guide { Guide }
import ./views/labels { Labels }
import ./views/ledger { Ledger }
import ./views/notebook { Notebook }
import ./views/question
import ./views/scrolling { Landmark }
import ./visit { Visit }

// No part of the page sets a question or keeps a score of its own.
claim never uses quiz.ask except [Study.question, Study.pick_trail]
claim never uses Scorecard.record except [Visit.guess]

// Only an answer's button gives an answer, and nothing starts the visit over, which would wipe the
// score.
claim never uses Visit.guess except [question.Choices]
claim never uses Visit.new except [lab.first_visit]

// Nothing is saved but her progress, which goes in the tab's own slot.
claim never uses Storage.set except [lab.save]

const tick_ms = 1000.0 / F64(ticks_per_second)

// At 60 frames a second, a frame and a tick are as long as each other. Without a head start, each
// frame would end just as a tick falls due, and jitter would give some no tick and others two.
const head_start_ms = tick_ms / 4.0

// A hidden tab gets no frames, so a frame makes up for at most six ticks. That keeps full speed
// down to ten frames a second, and leaves the head start over after a longer gap.
const most_unspent_ms = 6.0 * tick_ms + head_start_ms

var screen: HTMLCanvasElement? = none
var has_gpu: Bool? = none

// A browser may take its GPU away, as after a long sleep, and then have none for a while.
task find_gpu {
  loop {
    @has_gpu = await gpu.start()
    if @has_gpu == true {
      await gpu.lost()
      @has_gpu = none
    }

    await sleep(2s)
  }
}

task play {
  run while @has_gpu == true and @screen is some(canvas)

  var last_frame = await Window.next_frame(), unspent = head_start_ms
  var stillness: F32 = 0
  loop {
    now = await Window.next_frame()
    unspent = min(unspent + now - last_frame, most_unspent_ms)
    last_frame = now
    while unspent >= tick_ms {
      lab.tick()
      stillness = mix(stillness, if lab.is_frozen { 1 } else { 0 }, 0.2)
      unspent -= tick_ms
    }

    graphics.resize_to_display(canvas)
    scene.draw(canvas, lab.visit.chamber, stillness, lab.named, current_marks(F32(now / 1000.0)))
  }
}

fn current_marks(seconds: F32) -> List<Mark> {
  var all = List<Mark>()
  if lab.pen is some(pen) { all.append(marks.of_stroke(pen.stroke)) }
  if lab.measured is some(measurement) {
    is_answered = lab.answer is not none
    all.append(
      if is_answered {
        marks.of_replay(measurement, seconds)
      } else {
        marks.of_measurement(measurement)
      }
    )

    if measurement.sides?.arrow is some(arrow) { all.append(marks.of_arrow(arrow)) }
  }

  all
}

fn place_of(event: PointerEvent) -> Vec2 {
  picture = vec2(F32(event.width), F32(event.height)).max(vec2(1, 1))
  camera = stage.camera(picture)
  camera.top_left + vec2(F32(event.x), F32(event.y)) / picture * camera.size
}

fn press(event: PointerEvent) {
  if event.button == 0 { lab.press(event.id, place_of(event)) }
}

view Page() {
  <main class="dark" on.keydown={controls.press_key(event)}>
    <div id={Landmark.picture.name} class="stage">
      <canvas
        role="img"
        aria-label="A cloud chamber, in which passing particles leave trails of mist."
        class.frozen={lab.is_frozen}
        class.grab={lab.can_grab}
        on.mount={@screen = element}
        on.pointerdown={press(event)}
        on.pointermove={lab.move(event.id, place_of(event))}
        on.pointerup={lab.release(event.id)}
        on.pointercancel={lab.release(event.id)}
      ></canvas>
      if @has_gpu == true { <Labels/> }
      if @has_gpu == false {
        <p class="alert warning">"This page needs a browser that has WebGPU."</p>
      }
    </div>
    <aside>
      <h1 id={Landmark.title.name}>"Trails in the Cloud Chamber"</h1>
      <Controls/>
      <Notebook/>
      <Guide/>
      <Ledger tally={lab.tally}/>
      <Checklist/>
    </aside>
    <toasts.ToastList/>
    <tooltips.Tooltips/>
  </main>
}
