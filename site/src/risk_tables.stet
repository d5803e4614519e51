// Risk's two tables: the open deals that will soon slip, and how far each would fall without its
// key contact. They have the same rows and cells, and each picks its own columns.
import fields
import extra/data_table
import ../../share/expiry { Day }
import ../../share/stages { Stage }
import ../../share/standing { level_name }
import ../../share/typed { shown }
import ../../src/pipeline { Summary }
import ./deal_parts {
  Ladder, LadderKey, Move, count_deals, count_stages, day_name, dollars, total_value,
}

pub view AskAgainSoon(playbook: List<Stage>, deals: List<Summary>) {
  live slipping = deals.filter(deal => deal.forecast?.is_soon == true)
  live falls = @slipping.filter_map(deal => fall_of(playbook, deal, try deal.forecast?.level))
  live columns = [
    data_table.column("title", "Deal", cell_class: "wrap"),
    data_table.column("rep", "Rep", cell_class: "wrap"),
    data_table.column("value", "Value"),
    data_table.column("day", "Slips on"),
    data_table.column("path", "From and to", cell_class: "wrap", has_data: false),
    data_table.column("causes", "Whom to ask", cell_class: "wrap", has_data: false),
  ]
  live table = data_table.table(@falls, fall => fall.id, @columns, default_sort: "day,-value")

  <section class="ask-again-soon">
    <h2>"Ask again soon"</h2>
    if @slipping.is_empty() {
      <p class="empty">"No deal will slip in the next 14 days because a confirmation expires."</p>
    } else {
      <p class="total">
        <b>{dollars(total_value(@slipping))}</b>
        " in {count_deals(@slipping)} will slip in the next 14 days, unless buyers confirm again."
      </p>
      <RiskTable table={@table} label="Ask again soon" playbook={playbook} deals={@slipping}/>
    }
  </section>
}

pub view KeyContactFalls(playbook: List<Stage>, deals: List<Summary>) {
  live falls = deals.map(deal => fall_of(playbook, deal, deal.level_without_key_contact))
  live columns = [
    data_table.column("title", "Deal", cell_class: "wrap"),
    data_table.column("value", "Value"),
    data_table.column("contact", "Key contact", cell_class: "wrap"),
    data_table.column("stages", "Would fall"),
    data_table.column("path", "From and to", cell_class: "wrap", has_data: false),
    data_table.column("ladder", "Stages", has_data: false),
  ]
  live table = data_table.table(@falls, fall => fall.id, @columns, default_sort: "-stages,-value")

  <section>
    <h2>"How far each deal would fall"</h2>
    <RiskTable table={@table} label="Falls" playbook={playbook} deals={deals}/>
    <LadderKey/>
  </section>
}

// A row of either table. A column sorts by the field that it names.
data Fall {
  id: Text,
  title: Text,
  customer: Text,
  rep: Text,
  value: Int,
  contact: Text,  // the key contact
  day: Day?,      // of the next slip
  stages: Int,
  from: Text,
  to: Text,
}

Fall is fields.Fields

// `landing` is the level that the deal would fall to.
fn fall_of(playbook: [Stage], deal: Summary, landing: Size) -> Fall {
  Fall {
    id: deal.heading.id,
    title: deal.heading.details.title,
    customer: deal.heading.customer,
    rep: deal.heading.rep,
    value: deal.heading.details.value,
    contact: deal.key_contact.map(it => Text(it.profile.name)) else "",
    day: deal.forecast?.day,
    stages: deal.level - landing,
    from: level_name(playbook, deal.level),
    to: level_name(playbook, landing),
  }
}

view RiskTable(
  table: data_table.table<Fall>,
  label: Str,
  playbook: List<Stage>,
  deals: List<Summary>,
) {
  <data_table.Table
    table={table}
    label={label}
    empty="There are no open deals."
    class="risk-table in-pane"
  >
    view cell(fall, field) {
      match field {
        "title" => {
          <a class="row-link" href="/deals/{fall.id}">{shown(fall.title)}</a>
          <small class="muted">" {shown(fall.customer)}"</small>
        }
        "value" => "{dollars(fall.value)}"
        "day" => if fall.day is some(day) { "{day_name(day)}" }
        "stages" => if fall.stages > 0 { {count_stages(fall.stages)} }
        "path" => if fall.stages > 0 {
          <Move from={fall.from} to={fall.to}/>
        } else {
          "Stays at {shown(fall.from)}"
        }
        "causes" => if deals.first_where(it => it.heading.id == fall.id) is some(deal) {
          <Causes deal={deal}/>
        }
        "ladder" => if deals.first_where(it => it.heading.id == fall.id) is some(deal) {
          <Ladder playbook={playbook} deal={deal}/>
        }
        else => "{shown(table.cell_text(fall, field))}"
      }
    }
  </data_table.Table>
  <data_table.Footer table={table}/>
}

view Causes(deal: Summary) {
  <ul class="causes">
    for cause in (deal.forecast?.causes else []) key cause.fact.id {
      <li><b>{shown(cause.contact.profile.name)}</b> ": {shown(cause.fact.text)}"</li>
    }
  </ul>
}
