#!/usr/bin/env python3
"""Opens data that was saved by the release at 64fce54, before the playbook had a history.

In it Meg, a manager, took the suggested stages. Ann and Bo each opened a deal at Northwind, where
Dana Okafor confirmed all eight facts for Ann, and two for Bo. Meg then closed Ann's deal as won.
"""
import os
import pathlib
import tarfile

from built_server import call, server

with tarfile.open(pathlib.Path(__file__).with_suffix(".tar.gz")) as saved:
    saved.extractall(os.environ.get("DATA", "data"))


def newest_entry(deal_id):
    entry = call("dossier/of_deal", id=deal_id)["history"][0]
    return entry["actor"]["name"], entry["actor"]["address"], entry["action"]


with server():
    deals = call("pipeline/list")["deals"]
    standings = [(deal["heading"]["rep"], deal["level"], deal["heading"]["status"]) for deal in deals]
    assert standings == [("Ann", 4, "won"), ("Bo", 1, "open")], standings
    won, still_open = (deal["heading"]["id"] for deal in deals)
    assert newest_entry(won) == ("Meg", "meg@example.com", "closed the deal as won")
    assert call("playbook/changes") == []

    dana = call("dossier/of_deal", id=won)["contacts"][0]
    new = call("deals/open", customer="Northwind", title="Depots", value=1)
    fact = call("playbook/list")[0]["facts"][0]
    call("confirmations/add", deal_id=new, seen=fact, contact_id=dana["id"], day="2020-01-01", note="")
    renaming = {"was": dana["profile"], "now": {"name": "Eli Novak", "job": ""}}
    call("contacts/update", deal_id=won, id=dana["id"], change=renaming)

with server():
    for deal_id, former_names in [(won, [None] * 8), (still_open, [None] * 2), (new, ["Dana Okafor"])]:
        confirmations = call("dossier/of_deal", id=deal_id)["confirmations"]
        assert [it.get("former_name") for it in confirmations] == former_names, confirmations
        told = "renamed the contact Dana Okafor to Eli Novak"
        assert newest_entry(deal_id) == ("Admin", "admin@example.com", told)
