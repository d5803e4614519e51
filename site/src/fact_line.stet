// A fact as the Playbook screen shows it, to managers and reps alike.
import ../../share/stages { Fact }
import ../../share/typed { shown }

pub view FactLine(fact: Fact) {
  <span>{shown(fact.text)}</span>
  if fact.lifetime is some(count) {
    " " <span class="badge lifetime">"Lasts {count.with_noun("day", "days")}"</span>
  }
}
