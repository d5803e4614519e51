#!/usr/bin/env python3
"""Has one buyer's word still hold on a very long playbook, with the longest facts and note."""
import time

from built_server import call, server
from helpers import add_witness, days_ago, facts

STAGES, FACTS_EACH, CALLS = 10, 20, 12
NOTE = "é" * 500


def wording(stage, fact):
    return f"Fact {stage}.{fact} ".ljust(120, "é")


with server():
    for number in range(STAGES):
        call("playbook/add_stage", name=f"Stage {number}", first_fact=wording(number, 0))
    for number, stage in enumerate(call("playbook/list")):
        for fact in range(1, FACTS_EACH):
            call("playbook/add_fact", stage_id=stage["id"], text=wording(number, fact))

    all_facts = facts()
    deal = call("deals/open", customer="Northwind", title="A deal", value=1)
    dana = add_witness(deal, "Dana", all_facts, "2020-01-01")

    for age in reversed(range(CALLS)):
        began = time.monotonic()
        call("confirmations/renew", deal_id=deal, contact_id=dana, ticked=all_facts, day=days_ago(age), note=NOTE)
        print(f"recorded {len(all_facts)} facts in {time.monotonic() - began:.2f} s")

with server():
    dossier = call("dossier/of_deal", id=deal)
    assert [it["wording"] for it in dossier["confirmations"]] == [it["text"] for it in all_facts] * (CALLS + 1)
    assert all(it["note"] == NOTE for it in dossier["confirmations"][len(all_facts) :])
    assert len(dossier["history"]) == 1 + len(all_facts) + CALLS
    assert all(fact["text"] in dossier["history"][0]["action"] for fact in all_facts)
