// How far each open deal would fall if its key contact left, and which will soon slip anyway.
import avatar { Avatar }
import ../../share/stages { Stage }
import ../../share/typed { shown }
import ../../src/pipeline { Summary }
import ./deal_parts { count_deals, dollars, only_open, stage_name, total_value }
import ./layout { Shell }
import ./risk_tables { AskAgainSoon, KeyContactFalls }

view RiskScreen() at "/risk" in Shell {
  live listed = await Server.pipeline.list()
  live deals = only_open(@listed.deals)

  <title>"Risk · Says Who"</title>
  <main class="flow">
    <header>
      <hgroup>
        <h1>"What if they left?"</h1>
        <p>
          "A deal's key contact is the one whose leaving would drop it furthest. Ask someone else to confirm what they said."
        </p>
      </hgroup>
    </header>
    <div class="columns">
      <ValueByStage playbook={@listed.playbook} deals={@deals}/>
      <KeyPeople deals={@deals}/>
    </div>
    <AskAgainSoon playbook={@listed.playbook} deals={@deals}/>
    <KeyContactFalls playbook={@listed.playbook} deals={@deals}/>
  </main>
}

view ValueByStage(playbook: List<Stage>, deals: List<Summary>) {
  whole = total_value(deals)

  <section>
    <h2>"Value at each stage"</h2>
    <ul class="ladder-key">
      <li><span class="rung firm"></span>"Today"</li>
      <li><span class="rung shaky"></span>"If each deal lost its key contact"</li>
    </ul>
    <dl class="bars">
      for level in reverse 0..=playbook.size {
        <dt>{stage_name(playbook, level)}</dt>
        <Bar
          tone="firm"
          label="Today"
          whole={whole}
          amount={total_value(deals.filter(it => it.level == level))}
        />
        <Bar
          tone="shaky"
          label="Without key contacts"
          whole={whole}
          amount={total_value(deals.filter(it => it.level_without_key_contact == level))}
        />
      }
    </dl>
  </section>
}

// Every row leaves the same room at its end, which is enough for any figure. A bar is a share of
// the rest.
view Bar(tone: Literal, label: Str, amount: Int, whole: Int) {
  <dd style.padding-inline-end="{dollars(whole).char_count() + 1}ch">
    <span
      class="rung {tone}"
      role="img"
      aria-label={label}
      style.width="{100.0 * F64(amount) / F64(max(whole, 1))}%"
    ></span>
    {dollars(amount)}
  </dd>
}

data KeyPerson { key id: Text, name: Text, customer: Text, deals: List<Summary> = [] }

// The five key contacts who have the most money resting on them.
fn key_people(deals: [Summary]) -> List<KeyPerson> {
  var people = Map<Text, KeyPerson>()
  for deal in deals {
    contact = deal.key_contact else continue
    person = KeyPerson {
      id: contact.id,
      name: contact.profile.name,
      customer: deal.heading.customer,
    }

    people.get_or_insert(contact.id, person).deals.push(deal)
  }

  var ranked = people.values().sorted_by(person => -total_value(person.deals))
  ranked.truncate(5)
  ranked
}

view KeyPeople(deals: List<Summary>) {
  live people = key_people(deals)

  <section>
    <h2>"The people who matter most"</h2>
    if @people.is_empty() { <p class="empty">"No deal rests on one person."</p> }
    <ul class="list key-people">
      for person in @people {
        <li>
          <Avatar name={person.name}/>
          <div>
            <b>{shown(person.name)}</b> <small>
              "{shown(person.customer)} · key to {count_deals(person.deals)}"
            </small>
          </div>
          <span class="number">{dollars(total_value(person.deals))}</span>
        </li>
      }
    </ul>
  </section>
}
