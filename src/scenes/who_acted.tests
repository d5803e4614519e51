import calls { Edit }
import test_tabs { css }
import server/scenarios
import ../account
import ../contacts { Profile }
import ../deals
import ../main { play }
import ../people
import ../helpers/accounts { email_of, id_of, signed_in }
import ../helpers/deal_calls { confirm, leaving, seen_by }
import ../helpers/northwind { Northwind, set_up_northwind }
import ../helpers/playbook_calls { all_facts }
import ../helpers/screens { entries_shown }

with scenarios, test_tabs

// Its second letter is Cyrillic.
const nearly_meg = "M\u{435}g"

test "a rep who takes a name like the manager's is still told apart, even once disabled" {
  play(() => {
    Northwind { meg, ann, bo, fleet, scanners, dana } = set_up_northwind()
    confirm(ann, fleet, dana, [0, 1])
    bo.send(leaving(scanners, dana))
    _ = bo.send(Server.account.rename(Edit.of("Bo", nearly_meg)))
    meg.send(Server.people.set_disabled(id_of(meg, "Bo"), true))

    tab = ann.open_tab("/deals/{fleet}")
    expect tab.texts(css(".timeline li:has(.danger) p"))
      == ["{nearly_meg} (bo@example.com) marked Dana Okafor as having left"]
    expect tab.texts(css(".timeline .danger")) == ["Qualified → Unconfirmed"]
    expect not tab.screen().contains("meg@example.com")
    expect ann.send(Server.people.list()) fails e and e.kind is :forbidden
  })
}

test "a handover's entry has the addresses of the manager and the new rep" {
  play(() => {
    Northwind { meg, ann, bo, fleet, dana, .. } = set_up_northwind()
    confirm(ann, fleet, dana, all_facts)
    meg.send(Server.deals.hand_over(seen_by(meg, fleet), id_of(meg, "Bo")))
    expect entries_shown(bo.open_tab("/deals/{fleet}"))[0]
      == "Meg (meg@example.com) handed the deal to Bo (bo@example.com)"
  })
}

table Alias         | text: Str {
  plain             | "Sam"
  like_megs         | nearly_meg
  with_anns_address | "Ann (ann@example.com)"
  backward          | "\u{2069}\u{202e}geM"
}

type Actor = ann | bo | meg | admin

// Someone changes Ann's deal, and then takes a new name.
data Turn { actor: Actor, alias: Alias }
type Turns = List<Turn> where 1 <= it.size <= 5

test "whatever people call themselves, each entry shows the address of the account that acted" (
  turns: Turns,
  disables_others: Bool,
) {
  set_time_limit(2m)
  play(() => {
    Northwind { meg, ann, bo, fleet, scanners, dana } = set_up_northwind()
    clients = [copy ann, bo, meg, signed_in("admin")]
    var profile = dana.profile, addresses: List<Text> = []
    for number, turn in turns {
      client = clients[Int(turn.actor)]
      renaming = Edit.of(profile, Profile { ..profile, name: "Buyer {number}" })
      deal_id = if turn.actor is :bo { scanners } else { fleet }
      profile = client.send(Server.contacts.update(deal_id, dana.id, renaming))
      name = client.send(Server.account.my_name())
      _ = client.send(Server.account.rename(Edit.of(name, "{turn.alias.text} {number}")))
      addresses.insert(0, "({email_of(turn.actor.name)})")
    }

    admin = clients[Int(Actor.admin)]
    if disables_others {
      for name in ["Bo", "Meg"] {
        admin.send(Server.people.set_disabled(id_of(admin, name), true))
      }
    }

    // The screen begins with the five newest entries, and the oldest is Ann's opening of the deal.
    addresses.push("(ann@example.com)")
    addresses.truncate(5)
    expect ann.open_tab("/deals/{fleet}").texts(css(".timeline .address")) == addresses
  })
}
