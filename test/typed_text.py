#!/usr/bin/env python3
"""Checks in Chromium that what people type doesn't change how the words around it are drawn."""
import datetime
import json
import pathlib

from built_server import URL, call, cookies, server
from chromium import open_tab

LETTERS = pathlib.Path(__file__).with_name("letters.js").read_text()
TODAY = datetime.datetime.now(datetime.timezone.utc).date()


def days_ago(count):
    return str(TODAY - datetime.timedelta(days=count))


def facts():
    return [fact for stage in call("playbook/list") for fact in stage["facts"]]


def set_lifetime(fact, days):
    call("playbook/set_lifetime", id=fact["id"], lifetime={"was": fact.get("lifetime"), "now": days})


def rename_stage(stage, name):
    call("playbook/rename_stage", id=stage["id"], name={"was": stage["name"], "now": name})


def rename_contact(contact, name, job=""):
    call("contacts/update", deal_id=deal, id=contact["id"], change={"was": contact["profile"], "now": {"name": name, "job": job}})


def rename_me(name):
    call("account/rename", name={"was": call("account/my_name"), "now": name})


def dana():
    return call("dossier/of_deal", id=deal)["contacts"][0]


def expect_drawn(selector, text):
    """The first match reads as `text` from left to right, apart from its spaces."""
    drawn = tab.run(f"{LETTERS}; asDrawn(lettersIn(document.querySelector({json.dumps(selector)})))")
    assert drawn == text.replace(" ", ""), f"{selector} is drawn as {drawn!a}, and not as {text!a}"


def a_slip_between_hebrew_names_points_at_where_it_ends():
    chosen, committed = "נבחר", "התחייבות סופית"
    for stage, name in zip(call("playbook/list")[2:], [chosen, committed]):
        rename_stage(stage, name)
    slip = f"{committed[::-1]} → {chosen[::-1]}"
    tab.visit(f"{URL}/risk")
    expect_drawn(".ask-again-soon td:nth-child(5)", slip)

    set_lifetime(facts()[7], 1)
    tab.visit(f"{URL}/deals/{deal}")
    expect_drawn(".timeline .badge", slip)
    set_lifetime(facts()[7], 25)


def an_override_at_the_end_of_a_name_turns_nothing_around():
    rename_me("Ann\u202e")
    rename_contact(dana(), "Dana\u202e")
    call("confirmations/renew", deal_id=deal, contact_id=dana()["id"], ticked=[facts()[2], facts()[7]], day=days_ago(18), note="")
    tab.visit(f"{URL}/deals/{deal}")
    expect_drawn("hgroup p", "Northwind · $120,000 · Ann's deal")
    expect_drawn(".alert.warning:not(.slip)", "If Dana left, it would fall 4 stages, to Unconfirmed.")
    entry = "recorded that Dana's word still holds on “A budget is set aside” and “A signing date is set”"
    expect_drawn(".timeline p", f"Ann (admin@example.com) {entry}")


with server():
    call("playbook/use_suggested")
    set_lifetime(facts()[2], 30)
    set_lifetime(facts()[7], 25)
    deal = call("deals/open", customer="Northwind", title="Fleet tracking", value=120_000)
    dana_id = call("contacts/add", deal_id=deal, profile={"name": "Dana", "job": ""})
    for fact in facts():
        call("confirmations/add", deal_id=deal, seen=fact, contact_id=dana_id, day=days_ago(19), note="")

    with open_tab(URL, cookies) as tab:
        a_slip_between_hebrew_names_points_at_where_it_ends()
        an_override_at_the_end_of_a_name_turns_nothing_around()
