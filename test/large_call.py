#!/usr/bin/env python3
"""Has one buyer's word still hold on a very long playbook, with the longest facts and note."""
import datetime
import time

from built_server import call, server

STAGES, FACTS_EACH, CALLS = 10, 20, 12
TODAY = datetime.date.today()
NOTE = "é" * 500


def wording(stage, fact):
    return f"Fact {stage}.{fact} ".ljust(120, "é")


with server():
    for number in range(STAGES):
        call("playbook/add_stage", name=f"Stage {number}", first_fact=wording(number, 0))
    for number, stage in enumerate(call("playbook/list")):
        for fact in range(1, FACTS_EACH):
            call("playbook/add_fact", stage_id=stage["id"], text=wording(number, fact))

    facts = [fact for stage in call("playbook/list") for fact in stage["facts"]]
    deal = call("deals/open", customer="Northwind", title="A deal", value=1)
    dana = call("contacts/add", deal_id=deal, profile={"name": "Dana", "job": ""})
    for fact in facts:
        call("confirmations/add", deal_id=deal, seen=fact, contact_id=dana, day="2020-01-01", note="")

    for days_ago in reversed(range(CALLS)):
        began = time.monotonic()
        day = TODAY - datetime.timedelta(days=days_ago)
        call("confirmations/renew", deal_id=deal, contact_id=dana, ticked=facts, day=str(day), note=NOTE)
        print(f"recorded {len(facts)} facts in {time.monotonic() - began:.2f} s")

with server():
    dossier = call("dossier/of_deal", id=deal)
    assert [it["wording"] for it in dossier["confirmations"]] == [it["text"] for it in facts] * (CALLS + 1)
    assert all(it["note"] == NOTE for it in dossier["confirmations"][len(facts) :])
    assert len(dossier["history"]) == 1 + len(facts) + CALLS
    assert all(fact["text"] in dossier["history"][0]["action"] for fact in facts)
