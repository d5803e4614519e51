import calls { Edit }
import test_tabs { css }
import server/scenarios { TestClient }
import ../contacts { Profile }
import ../main { play }
import ../helpers/deal_calls { confirm, dossier_of }
import ../helpers/northwind { Northwind, set_up_northwind }
import ../helpers/screens { stage_shown }

with scenarios, test_tabs

fn rename_the_contact(rep: TestClient, deal_id: Str, name: Str) {
  contact = copy dossier_of(rep, deal_id).contacts[0]
  renaming = Edit.of(contact.profile, Profile { ..contact.profile, name })
  _ = rep.send(Server.contacts.update(deal_id, contact.id, renaming))
}

test "a confirmation shows the name it was recorded under while its contact has another" {
  play(() => {
    Northwind { ann, bo, fleet, scanners, dana, .. } = set_up_northwind()
    confirm(ann, fleet, dana, [0])
    rename_the_contact(bo, scanners, "DANA OKAFOR")
    tab = ann.open_tab("/deals/{fleet}")
    expect tab.texts(css(".testimony p")) == ["Says DANA OKAFOR, Feb 10, 2027"]

    rename_the_contact(bo, scanners, "Eli Novak")
    confirm(ann, fleet, dana, [1])
    tab.reload()
    expect stage_shown(tab) == "Qualified"
    expect tab.texts(css(".testimony p")) == [
      "Says Eli Novak, Feb 10, 2027",
      "Recorded under the name Dana Okafor",
      "Says Eli Novak, Feb 10, 2027",
    ]

    rename_the_contact(bo, scanners, "Dana Okafor")
    tab.reload()
    expect stage_shown(tab) == "Qualified"
    expect tab.texts(css(".testimony p")) == [
      "Says Dana Okafor, Feb 10, 2027",
      "Says Dana Okafor, Feb 10, 2027",
      "Recorded under the name Eli Novak",
    ]
  })
}
