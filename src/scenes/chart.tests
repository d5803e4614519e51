// How long the bars in "Value at each stage" are drawn.
import calls { Edit }
import test_tabs { css }
import server/scenarios
import ../contacts { add_contact }
import ../days { february }
import ../deals { Details, seen_by }
import ../main { play }
import ./budget { Budgeted, confirm_on, set_up_two_lifetimes }
import ./northwind { all_facts }

with scenarios, test_tabs

test "a million, three quarters and a quarter are drawn as 4 to 3 to 1" {
  play(() => {
    Budgeted { ann, fleet, eli, .. } = set_up_two_lifetimes()
    details = seen_by(ann, fleet).value.details
    _ = ann.send(Server.deals.update(fleet, Edit.of(details, Details {
      ..details,
      value: 750_000,
    })))

    confirm_on(february(20), ann, fleet, eli, all_facts)
    kestrel = ann.send(Server.deals.open("Kestrel", "Branch rollout", 250_000))
    confirm_on(february(20), ann, kestrel, add_contact(ann, kestrel, "Flo"), all_facts)

    tab = ann.open_tab("/risk")
    figures = tab.texts(css(".bars dd"))
    expect (figures[0], figures[1], figures[9]) == ("$1,000,000", "$750,000", "$250,000")
    for width in [360, 390, 768, 1280] {
      tab.resize(width, 800)
      lengths = tab.bounding_boxes(css(".bars .rung")).map(box => box.width)
      expect (lengths[1] - lengths[0] * 0.75).abs() <= 2.0
      expect (lengths[9] - lengths[0] * 0.25).abs() <= 2.0
    }
  })
}
