// test/typed_text.py checks where each letter is drawn, but only a scene can skip to a slip's day.
import calls { Edit }
import test_tabs { css }
import server/scenarios
import ../days { march }
import ../main { play }
import ../playbook { stage_at }
import ./budget { Budgeted, set_up_two_lifetimes, skip_to }

with scenarios, test_tabs

test "a slip between two stages with Hebrew names starts on the left, before and after its day" {
  play(() => {
    Budgeted { meg, ann, fleet, .. } = set_up_two_lifetimes()
    (chosen, committed) = ("נבחר", "התחייבות סופית")
    for (stage, name) in [(stage_at(meg, 2), chosen), (stage_at(meg, 3), committed)] {
      _ = meg.send(Server.playbook.rename_stage(stage.id, Edit.of(stage.name, name)))
    }

    tab = ann.open_tab("/risk")
    for place in [".ask-again-soon", ".timeline .danger"] {
      from = tab.bounding_box(css("{place} .move > span", showing: committed))
      to = tab.bounding_box(css("{place} .move > span", showing: chosen))
      expect from.x + from.width < to.x and tab.has_text(css("{place} .move"), "→")
      skip_to(march(7))
      tab.visit("/deals/{fleet}")
    }
  })
}
