// A fact as the Playbook screen shows it, to managers and reps alike.
import ../../share/stages { Fact }

pub view FactLine(fact: Fact) {
  <span>{fact.text}</span>
  if fact.lifetime is some(count) {
    " " <span class="badge lifetime">"Lasts {count.with_noun("day", "days")}"</span>
  }
}
