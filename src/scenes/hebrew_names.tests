// test/typed_text.py checks where each letter is drawn, but only a scene can skip to a slip's day.
import test_tabs { css }
import server/scenarios { anonymous, becomes_true, checkpoint, last_as_reply }
import ../deals
import ../main { play }
import ../people
import ../reset
import ../helpers/calendar { march, skip_to }
import ../helpers/deal_calls { seen_by }
import ../helpers/lifetimes { Budgeted, set_up_two_lifetimes }
import ../helpers/playbook_calls { rename_stage, stage_at }
import ../helpers/screens { entries_shown }

with scenarios, test_tabs

test "a slip between two stages with Hebrew names starts on the left, before and after its day" {
  play(() => {
    Budgeted { meg, ann, fleet, .. } = set_up_two_lifetimes()
    (chosen, committed) = ("נבחר", "התחייבות סופית")
    rename_stage(meg, stage_at(meg, 2), chosen)
    rename_stage(meg, stage_at(meg, 3), committed)

    tab = ann.open_tab("/risk")
    for place in [".ask-again-soon", ".timeline .danger"] {
      from = tab.bounding_box(css("{place} .move > span", showing: committed))
      to = tab.bounding_box(css("{place} .move > span", showing: chosen))
      expect from.x + from.width < to.x and tab.has_text(css("{place} .move"), "→")
      skip_to(march(7))
      tab.visit("/deals/{fleet}")
    }
  })
}

test "a handover's entry keeps a Hebrew name apart from a Hebrew address" {
  play(() => {
    Budgeted { meg, fleet, .. } = set_up_two_lifetimes()
    (name, address, since) = ("דנה", "דנה@דוגמה.ישראל", checkpoint())
    meg.send(Server.people.invite(name, address, :rep))
    expect becomes_true(20s, () => not since.outgoing_calls("MAIL").is_empty())
    code = Text(last_as_reply(since.outgoing_calls("MAIL")).body.lines()[0].cut('#').1 else never)
    anonymous().send(Server.reset.set_password(code, "a-password"))
    rep = meg.send(Server.people.colleagues()).first_where(it => it.name == name) else never
    meg.send(Server.deals.hand_over(seen_by(meg, fleet), rep.id))
    expect entries_shown(meg.open_tab("/deals/{fleet}"))[0]
      == "Meg (meg@example.com) handed the deal to {name}\u{200e} ({address})\u{200e}"
  })
}
