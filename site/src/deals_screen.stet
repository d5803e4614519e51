// A table of every deal that the user may see, including the closed ones.
import fields
import extra/data_table { DataTable }
import ../../share/stages { Stage }
import ../../share/typed { shown }
import ../../src/pipeline { Summary }
import ./deal_parts { dollars, stage_name }
import ./layout { Shell }
import ./new_deal { NewDealButton }

// `progress` sorts the stages in the playbook's order, with lost deals first and won ones last.
data Row {
  id: Text,
  title: Text,
  customer: Text,
  rep: Text,
  stage: Text,
  progress: Int,
  value: Int,
}

Row is fields.Fields

fn progress_of(playbook: [Stage], deal: Summary) -> Int {
  match deal.heading.status {
    :lost => -1
    :open => deal.level
    :won => playbook.size + 1
  }
}

fn progress_name(playbook: [Stage], progress: Int) -> Text {
  if progress < 0 { return "Lost" }
  if progress > playbook.size { "Won" } else { stage_name(playbook, progress) }
}

fn row_of(playbook: [Stage], deal: Summary) -> Row {
  progress = progress_of(playbook, deal)
  Row {
    id: deal.heading.id,
    title: deal.heading.details.title,
    customer: deal.heading.customer,
    rep: shown(deal.heading.rep),
    stage: progress_name(playbook, progress),
    progress,
    value: deal.heading.details.value,
  }
}

fn stage_options(playbook: [Stage]) -> List<data_table.FilterOption> {
  var options = List<data_table.FilterOption>()
  for progress in -1..=playbook.size + 1 {
    options.push(data_table.FilterOption {
      value: "{progress}",
      label: progress_name(playbook, progress),
    })
  }

  options
}

view DealsScreen() at "/deals" in Shell {
  live listed = await Server.pipeline.list()
  live rows = @listed.deals.map(deal => row_of(@listed.playbook, deal))
  live columns = [
    data_table.column("title", "Deal", cell_class: "wrap"),
    data_table.column("customer", "Customer", cell_class: "wrap"),
    data_table.column("rep", "Rep", filter: true, cell_class: "wrap"),
    data_table.column(
      "progress",
      "Stage",
      options: stage_options(@listed.playbook),
      cell_class: "wrap",
      also_shows: ["stage"],
    ),
    data_table.column("value", "Value"),
  ]
  live table = data_table.table(@rows, row => row.id, @columns, default_sort: "-progress")

  <title>"Deals · Says Who"</title>
  <main class="flow">
    <header>
      <h1>"Deals"</h1>
      <NewDealButton/>
    </header>
    <DataTable table={@table} label="Deals" empty="There are no deals yet.">
      view cell(row, field) {
        match field {
          "title" => <a class="row-link" href="/deals/{row.id}">{shown(row.title)}</a>
          "progress" => <span class="badge wrap" class.primary={row.progress > 0}>{row.stage}</span>
          "value" => "{dollars(row.value)}"
          else => "{shown(@table.cell_text(row, field))}"
        }
      }
    </DataTable>
  </main>
}
