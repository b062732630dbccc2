// The field guide, with the visitor's progress through it.
import icons { Icon }
import ../kinds { Kind }
import ../lab
import ../portraits { remark_on, sketch_of }
import ./wording { span }

pub view Guide() {
  <section class="guide" aria-label="Field guide">
    <header>
      <h2>"Field guide"</h2>
      if lab.card.total() > 0 {
        <span class="score">"{lab.card.right_count()} of {lab.card.total()} right"</span>
      }
    </header>
    <ul>
      for kind in Kind.all { <Entry kind={kind} is_named={lab.named.has(kind)}/> }
    </ul>
    <p class="progress">
      if lab.named.size == Kind.all.size {
        "You've named all five. Try a shower now."
      } else {
        "Name a kind, and its trails show in color while the chamber runs."
      }
    </p>
  </section>
}

view Entry(kind: Kind, is_named: Bool) {
  <li class="kind-{kind.name}" class.named={is_named}>
    <svg class="sketch" viewBox="0 0 48 32" aria-hidden="true"><path d={sketch_of(kind)}/></svg>
    <div>
      <strong>{kind.title}</strong>
      <span class="charge">
        if kind.is_positive { " positive" } else { " negative" }
      </span>
      <small>
        "Length {span(kind.shortest, kind.longest)} · radius {span(kind.tightest, kind.widest)}"
      </small>
      if remark_on(kind) is some(remark) { <p class="remark">{remark}</p> }
    </div>
    if is_named { <Icon name={icons.check} aria-label="Named"/> }
  </li>
}
