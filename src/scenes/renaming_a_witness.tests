import test_tabs { css }
import server/scenarios
import ../main { play }
import ../helpers/deal_calls { confirm, rename_contact }
import ../helpers/northwind { Northwind, set_up_northwind }
import ../helpers/screens { stage_shown }

with scenarios, test_tabs

test "a confirmation shows the name it was recorded under while its contact has another" {
  play(() => {
    Northwind { ann, bo, fleet, scanners, dana, .. } = set_up_northwind()
    confirm(ann, fleet, dana, [0])
    shouted = rename_contact(bo, scanners, dana, "DANA OKAFOR")
    tab = ann.open_tab("/deals/{fleet}")
    expect tab.texts(css(".testimony p")) == ["Says DANA OKAFOR, Feb 10, 2027"]

    eli = rename_contact(bo, scanners, shouted, "Eli Novak")
    confirm(ann, fleet, dana, [1])
    tab.reload()
    expect stage_shown(tab) == "Qualified"
    expect tab.texts(css(".testimony p")) == [
      "Says Eli Novak, Feb 10, 2027",
      "Recorded under the name Dana Okafor",
      "Says Eli Novak, Feb 10, 2027",
    ]

    _ = rename_contact(bo, scanners, eli, "Dana Okafor")
    tab.reload()
    expect stage_shown(tab) == "Qualified"
    expect tab.texts(css(".testimony p")) == [
      "Says Dana Okafor, Feb 10, 2027",
      "Says Dana Okafor, Feb 10, 2027",
      "Recorded under the name Eli Novak",
    ]
  })
}
