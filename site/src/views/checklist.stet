// The experiments, with a tick for each that's done. Nothing here depends on the trail that's
// traced.
import icons { Icon }
import ../experiments { Experiment }
import ../lab
import ../portraits { hint_for, title_of }

// The focus goes too, so that a screen reader follows.
pub fn bring_into_view() {
  Window.scroll_into_view("experiments")
  Window.focus("experiments")
}

pub view Checklist() {
  <section id="experiments" class="experiments" aria-label="Experiments" tabindex="-1">
    <header>
      <h2>"Experiments"</h2>
      <span class="count">"{lab.done.size} of {Experiment.all.size}"</span>
    </header>
    if lab.are_all_done {
      <p class="celebration">
        <Icon name={icons.trophy}/>
        "You've done all four. Anderson won a Nobel Prize for one of them!"
      </p>
    } else {
      <p class="rule">"Trace the evidence, and name that trail at your first guess."</p>
    }
    <ul>
      for experiment in Experiment.all {
        <Item experiment={experiment} is_done={lab.done.has(experiment)}/>
      }
    </ul>
  </section>
}

view Item(experiment: Experiment, is_done: Bool) {
  <li class.done={is_done}>
    if is_done {
      <Icon name={icons.circle_check} aria-label="Done"/>
    } else {
      <Icon name={icons.circle}/>
    }
    <div>
      <strong>{title_of(experiment)}</strong>
      <small>{hint_for(experiment)}</small>
    </div>
  </li>
}
