#!/usr/bin/env python3
"""Fills the built server with a large team's deals, and checks the pipeline before and after a restart."""
import collections
import time

from built_server import call, server
from helpers import add_witness, days_ago, facts, set_lifetime

DEALS = 1000


def add_deal(number, confirmed):
    """Adds a deal with its own contact, at a customer that has ten such deals."""
    deal = call("deals/open", customer=f"Customer {number // 10}", title="A deal", value=1_000_000_000)
    add_witness(deal, f"Buyer {number}", confirmed, days_ago(10))


def deals_at_each_level():
    began = time.monotonic()
    deals = call("pipeline/list")["deals"]
    print(f"listed {len(deals)} deals in {time.monotonic() - began:.2f} s")
    return collections.Counter(deal["level"] for deal in deals)


with server():
    call("playbook/use_suggested")
    stages = call("playbook/list")
    for number in range(DEALS):
        add_deal(number, [fact for stage in stages[: number % 5] for fact in stage["facts"]])
    assert deals_at_each_level() == {level: DEALS // 5 for level in range(5)}

    for fact in facts():
        set_lifetime(fact, 20)
    assert deals_at_each_level() == {level: DEALS // 5 for level in range(5)}
    for deal in call("pipeline/list")["deals"]:
        assert len(deal.get("forecast", {"causes": []})["causes"]) == 2 * deal["level"], deal

    call("playbook/add_fact", stage_id=stages[1]["id"], text="Finance agrees")

with server():
    assert deals_at_each_level() == {0: DEALS // 5, 1: DEALS * 4 // 5}
