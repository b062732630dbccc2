// The experiments as she sees them: listed with their hints, and ticked and announced as each is
// done. Nothing here depends on the trail that's traced.
import icons { Icon }
import widgets/toasts
import ../experiments { Experiment }
import ../lab

table title_of(experiment: Experiment) -> Str {
  :stop_an_alpha        => "Stop an alpha"
  :pierce_the_lead      => "Pierce the lead"
  :andersons_photograph => "Anderson's photograph"
  :matter_from_light    => "Matter from light"
}

table hint_for(experiment: Experiment) -> Str {
  :stop_an_alpha        => "Leave about 40 mm between americium and a plate, since shorter trails seldom make a question."
  :pierce_the_lead      => "Lay the lead level, call a shower, and find a muon that goes right through."
  :andersons_photograph => "Find a positron that crosses a plate once and gets an arrow. Try a shower on copper near the lid, with a strong magnet."
  :matter_from_light    => "Call a shower on the lead, and trace one of a pair that springs from its underside."
}

var announced = List<Experiment>()

// An answer or a trace may finish an experiment, whichever comes last. What she did before a reload
// was announced then.
task announce {
  restart on lab.done

  news = lab.done.filter(one => not @announced.has(one) and not lab.done_before_reload.has(one))
  @announced = lab.done
  for experiment in news {
    toasts.show("Experiment done: {title_of(experiment)}", kind: :success)
  }

  if lab.are_all_done and not news.is_empty() {
    toasts.show("That's all four experiments. Congratulations!", kind: :success, duration: 10s)
  }
}

// The focus goes too, so that a screen reader follows.
pub fn bring_into_view() {
  Window.scroll_into_view("experiments")
  Window.focus("experiments")
}

pub view Checklist() {
  <section id="experiments" class="experiments" aria-label="Experiments" tabindex="-1">
    <header>
      <h2>"Experiments"</h2>
      <span class="count">"{lab.done.size} of {Experiment.all.size}"</span>
    </header>
    if lab.are_all_done {
      <p class="celebration">
        <Icon name={icons.trophy}/>
        "You've done all four. Anderson won a Nobel Prize for one of them!"
      </p>
    } else {
      <p class="rule">"Trace the evidence, and name that trail at your first guess."</p>
    }
    <ul>
      for experiment in Experiment.all {
        <Item experiment={experiment} is_done={lab.done.has(experiment)}/>
      }
    </ul>
  </section>
}

view Item(experiment: Experiment, is_done: Bool) {
  <li class.done={is_done}>
    if is_done {
      <Icon name={icons.circle_check} aria-label="Done"/>
    } else {
      <Icon name={icons.circle}/>
    }
    <div>
      <strong>{title_of(experiment)}</strong>
      <small>{hint_for(experiment)}</small>
    </div>
  </li>
}
