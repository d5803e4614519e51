// How long the bars in "Value at each stage" are drawn.
import calls { Edit }
import test_tabs { css }
import server/scenarios
import ../deals { Details, Dollars }
import ../main { play }
import ../helpers/accounts { joined }
import ../helpers/calendar { february }
import ../helpers/deal_calls { add_contact, confirm, confirm_on, seen_by }
import ../helpers/lifetimes { Budgeted, set_up_two_lifetimes }
import ../helpers/playbook_calls { all_facts, manager_with_playbook, rename_stage, stage_at }

with scenarios, test_tabs

test "a million, three quarters and a quarter are drawn as 4 to 3 to 1" {
  play(() => {
    Budgeted { ann, fleet, eli, .. } = set_up_two_lifetimes()
    details = seen_by(ann, fleet).value.details
    _ = ann.send(Server.deals.update(fleet, Edit.of(details, Details {
      ..details,
      value: 750_000,
    })))

    confirm_on(february(20), ann, fleet, eli, all_facts)
    kestrel = ann.send(Server.deals.open("Kestrel", "Branch rollout", 250_000))
    confirm_on(february(20), ann, kestrel, add_contact(ann, kestrel, "Flo"), all_facts)

    tab = ann.open_tab("/risk")
    figures = tab.texts(css(".bars dd"))
    expect (figures[0], figures[1], figures[9]) == ("$1,000,000", "$750,000", "$250,000")
    for width in [360, 390, 408, 768, 1280] {
      tab.resize(width, 800)
      lengths = tab.bounding_boxes(css(".bars .rung")).map(box => box.width)
      expect lengths[0] >= 100.0
      expect (lengths[1] - lengths[0] * 0.75).abs() <= 2.0
      expect (lengths[9] - lengths[0] * 0.25).abs() <= 2.0
    }
  })
}

type Stages = Int where 0 <= it <= 4
type NameLength = Int where 1 <= it <= 30
type Width = Int where 360 <= it <= 1920

// One contact confirms `reached` stages of it, and another `seconded`.
data Sale { value: Dollars, reached: Stages, seconded: Stages }
type Sales = List<Sale> where 1 <= it.size <= 3

test "the bars share one scale, and their figures are in view" (
  sales: Sales,
  name_length: NameLength,
  width: Width,
) {
  set_time_limit(2m)
  play(() => {
    (meg, ann) = (manager_with_playbook(), joined("Ann"))
    rename_stage(meg, stage_at(meg, 0), "W".repeat(name_length))
    for number, sale in sales {
      id = ann.send(Server.deals.open("Customer {number}", "A deal", sale.value))
      confirm(ann, id, add_contact(ann, id, "Dana"), all_facts[..2 * sale.reached])
      confirm(ann, id, add_contact(ann, id, "Eli"), all_facts[..2 * sale.seconded])
    }

    tab = ann.open_tab("/risk")
    sums = tab.texts(css(".bars dd")).map(it => it[1..].replace(",", "").to_float() else never)
    largest = sums.find(sums.max() else never) else never
    for window in [360, Int(width)] {
      tab.resize(window, 800)
      expect not tab.overflows_horizontally(css("html, .bars, .bars dt, .bars dd"))

      bars = tab.bounding_boxes(css(".bars .rung"))
      scale = bars[largest].width / max(sums[largest], 1.0)
      for index, bar in bars {
        expect bar.x == bars[0].x and (bar.width - sums[index] * scale).abs() <= 2.0
      }

      // Bars that were all too short to see would be in proportion too.
      expect sums[largest] == 0.0 or bars[largest].width >= 20.0
    }
  })
}
