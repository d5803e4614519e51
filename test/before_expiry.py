#!/usr/bin/env python3
"""Opens data that was saved by the release at cff01d5, before confirmations could expire.

In it Meg, a manager, took the suggested stages, and Dana confirmed all eight facts of Ann's deal on
February 1, 2019. The archive also has the two histories as that release showed them.
"""
import datetime
import json
import os
import pathlib
import tarfile

from built_server import ADMIN, call, server
from helpers import facts, set_lifetime

with tarfile.open(pathlib.Path(__file__).with_suffix(".tar.gz")) as saved:
    saved.extractall("earlier")
os.environ["DATA"] = os.path.abspath("earlier/data")
histories = json.loads(pathlib.Path("earlier/histories.json").read_bytes())
for entry in histories["deal"] + histories["playbook"]:
    entry["actor"] = {"name": entry.pop("user"), "address": entry.pop("address")}

with server():
    [deal] = call("pipeline/list")["deals"]
    deal_id = deal["heading"]["id"]
    assert (deal["level"], deal["heading"]["status"], deal.get("forecast")) == (4, "open", None), deal
    assert call("dossier/of_deal", id=deal_id)["history"] == histories["deal"]
    assert call("playbook/changes") == histories["playbook"]
    assert [fact.get("lifetime") for fact in facts()] == [None] * 8
    budget = facts()[2]

    call("account/sign_in", email="meg@example.com", password=ADMIN["password"])
    began = datetime.datetime.now(datetime.timezone.utc) - datetime.timedelta(milliseconds=1)
    set_lifetime(budget, 730)
    ended = datetime.datetime.now(datetime.timezone.utc)

with server():
    dossier = call("dossier/of_deal", id=deal_id)
    newest, *rest = dossier["history"]
    assert dossier["summary"]["level"] == 1 and rest == histories["deal"]
    assert newest["actor"] == {"name": "Meg", "address": "meg@example.com"}
    assert newest["move"] == {"from": "Committed", "to": "Qualified", "is_slip": True}
    assert began <= datetime.datetime.fromisoformat(newest["at"].replace("Z", "+00:00")) <= ended
