// How far each open deal would fall if its key contact left, and which will soon slip anyway.
import avatar { Avatar }
import fields
import extra/data_table
import ../../share/stages { Stage }
import ../../share/standing { level_name }
import ../../share/typed { shown }
import ../../src/pipeline { Summary }
import ./ask_again { AskAgainSoon }
import ./deal_parts {
  Ladder, LadderKey, Move, count_deals, count_stages, dollars, only_open, stage_name,
  stages_at_risk, total_value,
}
import ./layout { Shell }

view RiskScreen() at "/risk" in Shell {
  live listed = await Server.pipeline.list()
  live deals = only_open(@listed.deals)

  <title>"Risk · Says Who"</title>
  <main class="flow">
    <header>
      <hgroup>
        <h1>"What if they left?"</h1>
        <p>
          "A deal's key contact is the one whose leaving would drop it furthest. Ask someone else to confirm what they said."
        </p>
      </hgroup>
    </header>
    <div class="columns">
      <ValueByStage playbook={@listed.playbook} deals={@deals}/>
      <KeyPeople deals={@deals}/>
    </div>
    <AskAgainSoon playbook={@listed.playbook} deals={@deals}/>
    <Falls playbook={@listed.playbook} deals={@deals}/>
  </main>
}

view ValueByStage(playbook: List<Stage>, deals: List<Summary>) {
  whole = total_value(deals)

  <section>
    <h2>"Value at each stage"</h2>
    <ul class="ladder-key">
      <li><span class="rung firm"></span>"Today"</li>
      <li><span class="rung shaky"></span>"If each deal lost its key contact"</li>
    </ul>
    <dl class="bars">
      for level in reverse 0..=playbook.size {
        <dt>{stage_name(playbook, level)}</dt>
        <Bar
          tone="firm"
          label="Today"
          whole={whole}
          amount={total_value(deals.filter(it => it.level == level))}
        />
        <Bar
          tone="shaky"
          label="Without key contacts"
          whole={whole}
          amount={total_value(deals.filter(it => it.level_without_key_contact == level))}
        />
      }
    </dl>
  </section>
}

// Every row leaves the same room at its end, which is enough for any figure. A bar is a share of
// the rest.
view Bar(tone: Literal, label: Str, amount: Int, whole: Int) {
  <dd style.padding-inline-end="{dollars(whole).char_count() + 1}ch">
    <span
      class="rung {tone}"
      role="img"
      aria-label={label}
      style.width="{100.0 * F64(amount) / F64(max(whole, 1))}%"
    ></span>
    {dollars(amount)}
  </dd>
}

data KeyPerson { key id: Text, name: Text, customer: Text, deals: List<Summary> = [] }

// The five key contacts who have the most money resting on them.
fn key_people(deals: [Summary]) -> List<KeyPerson> {
  var people = Map<Text, KeyPerson>()
  for deal in deals {
    contact = deal.key_contact else continue
    person = KeyPerson {
      id: contact.id,
      name: contact.profile.name,
      customer: deal.heading.customer,
    }

    people.get_or_insert(contact.id, person).deals.push(deal)
  }

  var ranked = people.values().sorted_by(person => -total_value(person.deals))
  ranked.truncate(5)
  ranked
}

view KeyPeople(deals: List<Summary>) {
  live people = key_people(deals)

  <section>
    <h2>"The people who matter most"</h2>
    if @people.is_empty() { <p class="empty">"No deal rests on one person."</p> }
    <ul class="list key-people">
      for person in @people {
        <li>
          <Avatar name={person.name}/>
          <div>
            <b>{shown(person.name)}</b> <small>
              "{shown(person.customer)} · key to {count_deals(person.deals)}"
            </small>
          </div>
          <span class="number">{dollars(total_value(person.deals))}</span>
        </li>
      }
    </ul>
  </section>
}

data Fall {
  id: Text,
  title: Text,
  customer: Text,
  value: Int,
  contact: Text,
  stages: Int,
  from: Text,
  to: Text,
}

Fall is fields.Fields

fn fall_of(playbook: [Stage], deal: Summary) -> Fall {
  Fall {
    id: deal.heading.id,
    title: deal.heading.details.title,
    customer: deal.heading.customer,
    value: deal.heading.details.value,
    contact: deal.key_contact.map(it => Text(it.profile.name)) else "",
    stages: stages_at_risk(deal),
    from: level_name(playbook, deal.level),
    to: level_name(playbook, deal.level_without_key_contact),
  }
}

view Falls(playbook: List<Stage>, deals: List<Summary>) {
  live columns = [
    data_table.column("title", "Deal", cell_class: "wrap"),
    data_table.column("value", "Value"),
    data_table.column("contact", "Key contact", cell_class: "wrap"),
    data_table.column("stages", "Would fall"),
    data_table.column("path", "From and to", cell_class: "wrap", has_data: false),
    data_table.column("ladder", "Stages", has_data: false),
  ]
  live falls = deals.map(deal => fall_of(playbook, deal))
  live table = data_table.table(@falls, fall => fall.id, @columns, default_sort: "-stages,-value")

  <section>
    <h2>"How far each deal would fall"</h2>
    <data_table.Table
      table={@table}
      label="Falls"
      empty="There are no open deals."
      class="risk-table in-pane"
    >
      view cell(fall, field) {
        match field {
          "title" => {
            <a class="row-link" href="/deals/{fall.id}">{shown(fall.title)}</a>
            <small class="muted">" {shown(fall.customer)}"</small>
          }
          "value" => "{dollars(fall.value)}"
          "stages" => if fall.stages > 0 { {count_stages(fall.stages)} }
          "path" => if fall.stages > 0 {
            <Move from={fall.from} to={fall.to}/>
          } else {
            "Stays at {shown(fall.from)}"
          }
          "ladder" => if deals.first_where(it => it.heading.id == fall.id) is some(deal) {
            <Ladder playbook={playbook} deal={deal}/>
          }
          else => "{shown(@table.cell_text(fall, field))}"
        }
      }
    </data_table.Table>
    <data_table.Footer table={@table}/>
    <LadderKey/>
  </section>
}
