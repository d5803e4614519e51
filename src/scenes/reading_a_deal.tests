import test_tabs { css }
import server/scenarios
import ../main { play }
import ../helpers/playbook_calls { fact_at, reword_fact }
import ../helpers/screens {
  entries_shown, footings, not_reached, resting, stage_cards, stage_shown, to_departure,
}
import ../helpers/team { Team, set_up_team }

with scenarios, test_tabs

test "a deal that has slipped shows which facts fell, who took them, and who it rests on now" {
  play(() => {
    Team { meg, portal, .. } = set_up_team()
    tab = meg.open_tab("/deals/{portal}")
    expect tab.is_visible("Halcyon Health · $85,000 · Ann's deal")
    expect stage_shown(tab) == "Qualified"
    expect footings(tab) == [resting, to_departure, to_departure, not_reached]
    expect tab.texts(css(".alert")) == [
      "Set back 2 stages. Had nobody left, this deal would be at Chosen.",
      "If Tom Becker left, it would fall 1 stage, to Unconfirmed.",
    ]
    expect stage_cards(tab)
      == ["Reached", "0 of 2 confirmed", "Waiting on Funded", "0 of 2 confirmed"]
    expect tab.count(css(".fact > .success")) == 4 and tab.count(css(".fact > .danger")) == 2
    expect tab.count(css(".fallen .says", text: "Says Ruth Alvarez, Feb 10, 2027 Has left")) == 3
    expect tab.texts(css(".weight")) == ["Leaving would cost 1 stage", "Left on Feb 20, 2027"]

    expect entries_shown(tab)[0] == "Ann (ann@example.com) marked Ruth Alvarez as having left"
    tab.click("Show all 9 entries")
    expect tab.texts(css(".timeline .danger")) == ["Chosen → Qualified"]
    expect tab.texts(css(".timeline .success")) == ["Qualified → Chosen", "Unconfirmed → Qualified"]
  })
}

test "a confirmation keeps the words that the buyer confirmed" {
  play(() => {
    Team { meg, ann, fleet, .. } = set_up_team()
    reword_fact(meg, fact_at(meg, 3), "We've met the signer")
    expect ann.open_tab("/deals/{fleet}").is_visible("Confirmed when it read “We know who signs”")
  })
}

test "a link to another rep's deal shows nothing of it" {
  play(() => {
    Team { bo, fleet, .. } = set_up_team()
    tab = bo.open_tab("/deals/{fleet}")
    expect tab.is_visible("That deal doesn't exist, or it belongs to another rep.")
  })
}

test "a deal with no key contact says whether it's safe or hasn't started" {
  play(() => {
    tab = set_up_team().meg.open_tab("/")
    tab.click("District license")
    expect tab.texts(css(".alert")) == ["No single departure would set this deal back."]
    tab.back()
    tab.click("Cold chain pilot")
    expect tab.texts(css(".alert")) == ["No stage yet. Qualified needs 2 more facts confirmed."]
  })
}
