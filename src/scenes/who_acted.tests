import calls { Edit }
import test_tabs { css }
import server/scenarios
import ../account
import ../confirmations { confirm, leaving }
import ../deals { seen_by }
import ../main { play }
import ../people { id_of }
import ./northwind { Northwind, all_facts, set_up_northwind }

with scenarios, test_tabs

// Its second letter is Cyrillic.
const nearly_meg = "M\u{435}g"

test "a rep who takes a name like the manager's is still told apart, even once disabled" {
  play(() => {
    Northwind { meg, ann, bo, fleet, scanners, dana } = set_up_northwind()
    confirm(ann, fleet, dana, [0, 1])
    bo.send(leaving(scanners, dana))
    _ = bo.send(Server.account.rename(Edit.of("Bo", nearly_meg)))
    meg.send(Server.people.set_disabled(id_of(meg, "Bo"), true))

    tab = ann.open_tab("/deals/{fleet}")
    expect tab.texts(css(".timeline li:has(.danger) p"))
      == ["{nearly_meg} (bo@example.com) marked Dana Okafor as having left"]
    expect tab.texts(css(".timeline .danger")) == ["Qualified → Unconfirmed"]
    expect not tab.screen().contains("meg@example.com")
    expect ann.send(Server.people.list()) fails e and e.kind is :forbidden
  })
}

test "a handover's entry has the addresses of the manager and the new rep" {
  play(() => {
    Northwind { meg, ann, bo, fleet, dana, .. } = set_up_northwind()
    confirm(ann, fleet, dana, all_facts)
    meg.send(Server.deals.hand_over(seen_by(meg, fleet), id_of(meg, "Bo")))
    expect bo.open_tab("/deals/{fleet}").texts(css(".timeline p"))[0]
      == "Meg (meg@example.com) handed the deal to Bo (bo@example.com)"
  })
}
