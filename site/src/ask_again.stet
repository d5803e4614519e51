// The open deals that will soon slip, and whom to ask so that they don't.
import fields
import extra/data_table
import ../../share/expiry { Day }
import ../../share/stages { Stage }
import ../../share/standing { level_name }
import ../../share/typed { shown }
import ../../src/pipeline { Summary }
import ./deal_parts { Move, count_deals, day_name, dollars, total_value }

data Row {
  id: Text,
  title: Text,
  customer: Text,
  rep: Text,
  value: Int,
  day: Day,
  from: Text,
  to: Text,
}

Row is fields.Fields

fn row_of(playbook: [Stage], deal: Summary) -> Row? {
  slip = try deal.forecast
  Row {
    id: deal.heading.id,
    title: deal.heading.details.title,
    customer: deal.heading.customer,
    rep: deal.heading.rep,
    value: deal.heading.details.value,
    day: slip.day,
    from: level_name(playbook, deal.level),
    to: level_name(playbook, slip.level),
  }
}

pub view AskAgainSoon(playbook: List<Stage>, deals: List<Summary>) {
  live slipping = deals.filter(deal => deal.forecast?.is_soon == true)
  live rows = @slipping.filter_map(deal => row_of(playbook, deal))
  live columns = [
    data_table.column("title", "Deal", cell_class: "wrap"),
    data_table.column("rep", "Rep", cell_class: "wrap"),
    data_table.column("value", "Value"),
    data_table.column("day", "Slips on"),
    data_table.column("path", "From and to", cell_class: "wrap", has_data: false),
    data_table.column("causes", "Whom to ask", cell_class: "wrap", has_data: false),
  ]
  live table = data_table.table(@rows, row => row.id, @columns, default_sort: "day,-value")

  <section class="ask-again-soon">
    <h2>"Ask again soon"</h2>
    if @slipping.is_empty() {
      <p class="empty">"No deal will slip in the next 14 days because a confirmation expires."</p>
    } else {
      <p class="total">
        <b>{dollars(total_value(@slipping))}</b>
        " in {count_deals(@slipping)} will slip in the next 14 days, unless buyers confirm again."
      </p>
      <data_table.Table table={@table} label="Ask again soon" class="risk-table in-pane">
        view cell(row, field) {
          match field {
            "title" => {
              <a class="row-link" href="/deals/{row.id}">{shown(row.title)}</a>
              <small class="muted">" {shown(row.customer)}"</small>
            }
            "value" => "{dollars(row.value)}"
            "day" => "{day_name(row.day)}"
            "path" => <Move from={row.from} to={row.to}/>
            "causes" => if @slipping.first_where(it => it.heading.id == row.id) is some(deal) {
              <Causes deal={deal}/>
            }
            else => "{shown(@table.cell_text(row, field))}"
          }
        }
      </data_table.Table>
      <data_table.Footer table={@table}/>
    }
  </section>
}

view Causes(deal: Summary) {
  <ul class="causes">
    for cause in (deal.forecast?.causes else []) key cause.fact.id {
      <li><b>{shown(cause.contact.profile.name)}</b> ": {shown(cause.fact.text)}"</li>
    }
  </ul>
}
