#!/usr/bin/env python3
"""Checks in Chromium that what people type doesn't turn other words around or cover them."""
import itertools
import json
import os
import pathlib

from built_server import URL, call, cookies, server
from chromium import open_tab
from helpers import add_witness, days_ago, facts, rename_me, rename_stage, set_lifetime

LETTERS = pathlib.Path(__file__).with_name("letters.js").read_text()


def rename_contact(contact, name, job=""):
    call("contacts/update", deal_id=deal, id=contact["id"], change={"was": contact["profile"], "now": {"name": name, "job": job}})


def dana():
    return call("dossier/of_deal", id=deal)["contacts"][0]


def expect_drawn(selector, text):
    """The first match reads as `text` from left to right, apart from its spaces."""
    drawn = tab.run(f"{LETTERS}; asDrawn(lettersIn(document.querySelector({json.dumps(selector)})))")
    assert drawn == text.replace(" ", ""), f"{selector} is drawn as {drawn!a}, and not as {text!a}"


def expect_nothing_too_tall():
    tall = tab.run(f"{LETTERS}; tooTall()")
    assert not tall, f"{tab.run('location.pathname')} draws these over other lines: {tall!a}"


def a_slip_between_hebrew_names_points_at_where_it_ends():
    chosen, committed = "נבחר", "התחייבות סופית"
    rename_stage(2, chosen)
    rename_stage(3, committed)
    slip = f"{committed[::-1]} → {chosen[::-1]}"
    tab.visit(f"{URL}/risk")
    expect_drawn(".ask-again-soon td:nth-child(5)", slip)

    set_lifetime(facts()[7], 1)
    tab.visit(f"{URL}/deals/{deal}")
    expect_drawn(".timeline .badge", slip)


def an_override_at_the_end_of_a_name_turns_nothing_around():
    rename_me("Ann\u202e")
    rename_contact(dana(), "Dana\u202e")
    call("confirmations/renew", deal_id=deal, contact_id=dana()["id"], ticked=[facts()[2], facts()[7]], day=days_ago(18), note="")
    tab.visit(f"{URL}/deals/{deal}")
    expect_drawn("hgroup p", "Northwind · $120,000 · Ann's deal")
    expect_drawn(".alert.warning:not(.slip)", "If Dana left, it would fall 4 stages, to Unconfirmed.")
    entry = "recorded that Dana's word still holds on “A budget is set aside” and “A signing date is set”"
    expect_drawn(".timeline p", f"Ann (admin@example.com) {entry}")


def a_pile_of_accents_in_a_name_covers_no_other_line():
    rename_contact(dana(), "Dana" + "\u0301" * 96)
    tab.visit(f"{URL}/deals/{deal}")
    expect_nothing_too_tall()


# Each style gives a text that's one letter repeated, which reads the same either way. So whatever
# the style, every letter on the page should be drawn in the order that it's written.
LATIN, HEBREW, ARABIC = "abcdefghijklmnopqrstuvwxyz", "אבגדהוזחטיכלמנסעפצקרשת", "بتثجحخدذرزسشصضطظعغفقكم"
STYLES = [
    (HEBREW, "{0}\u2029{0}"),  # with a new paragraph, which would end an isolate around it
    (ARABIC, "{0}{0} {0}"),
    (LATIN, "\u2069\u202e{0}{0}\u202e"),  # overrides, after what would also end an isolate
    (LATIN, "\u200f{0}{0}{0}\u200f\u202b\u2067"),  # marks of direction, an embedding and an isolate
    (LATIN, "{0}" + "\u0301\u0323" * 14 + "{0}"),  # accents, above and below
]


def type_everything(texts, day):
    """Gives each thing that can be typed a new text, and makes every kind of entry that quotes one."""
    for index in range(4):
        rename_stage(index, next(texts))
    for fact in facts()[2], facts()[3], facts()[7]:
        call("playbook/reword_fact", id=fact["id"], text={"was": fact["text"], "now": next(texts)})
    heading = call("dossier/of_deal", id=deal)["summary"]["heading"]
    call("customers/rename", deal_id=deal, name={"was": heading["customer"], "now": next(texts)})
    call("deals/update", id=deal, change={"was": heading["details"], "now": {"title": next(texts), "value": 120_000}})
    rename_me(next(texts))
    call("people/invite", name=next(texts), email="4u@example.com", role="rep")
    rename_contact(dana(), next(texts), job=next(texts))
    call("confirmations/renew", deal_id=deal, contact_id=dana()["id"], ticked=facts()[2:], day=day, note=next(texts))
    rename_contact(call("dossier/of_deal", id=deal)["contacts"][1], next(texts))

    call("playbook/add_stage", name=next(texts), first_fact=next(texts))
    added = call("playbook/list")[4]
    call("playbook/move_stage", id=added["id"], before=call("playbook/list")[1]["id"])
    look_at("/", f"/deals/{deal}")
    call("playbook/remove_stage", seen=added)
    for lifetime in 1, 20:
        set_lifetime(facts()[7], lifetime)
        look_at("/", "/risk", f"/deals/{deal}")
    call("contacts/mark_left", deal_id=deal, seen=dana(), day=day)
    look_at("/", f"/deals/{deal}")
    call("contacts/mark_present", deal_id=deal, seen=dana())


def look():
    turned = tab.run(f"{LETTERS}; layOutTheRest(); turnedAround()")
    assert not turned, f"{tab.run('location.pathname')} draws these out of order: {turned!a}"
    expect_nothing_too_tall()


def look_at(*paths):
    for path in paths:
        tab.visit(URL + path)
        look()


def look_in_dialog(*labels):
    for label in labels:
        tab.click(label)
    tab.wait_for(":modal")
    look()
    tab.click("Cancel")
    tab.wait_until("document.querySelector(':modal') == null")


def look_everywhere(day):
    look_at("/deals")
    tab.click("Filter by Rep")
    look()
    look_at("/people", "/playbook")
    tab.click("Show all")
    look_in_dialog("Set the lifetime of " + facts()[2]["text"])
    look_in_dialog("Remove " + facts()[2]["text"])

    look_at(f"/deals/{deal}")
    name = dana()["profile"]["name"]
    for label in "Show all", "What if " + name:
        tab.click(label)
    for label in "Who else? " + facts()[2]["text"], "Withdraw", "Add contact", "Still holds":
        look_in_dialog(label)
    for menu, item in ("More for", "Edit name or job"), ("More for", "They've left"), ("Manage", "Hand to"):
        look_in_dialog(menu, item)

    # The server refuses these, in sentences that name the contact.
    for label in "Still holds: " + name, f"Ask again: {name}, {facts()[2]['text']}":
        tab.click(label)
        tab.wait_for(":modal")
        tab.run(f"document.querySelector(':modal [name=day]').value = '{day}'")
        tab.click("Record it")
        tab.wait_for(":modal :is(.form-error, .field-error)")
        look_in_dialog()


def look_at_someone_elses_edit(texts):
    for label in "More for", "Edit name or job":
        tab.click(label)
    tab.wait_for(":modal input:focus")
    tab.send("Input.insertText", text="Mine")
    rename_contact(dana(), next(texts))
    tab.click("Save")
    tab.wait_for(":modal .field-error")
    look_in_dialog()


def nothing_typed_disturbs_other_words():
    add_witness(deal, "Eli", facts()[:2], days_ago(19))
    letters = {alphabet: itertools.cycle(alphabet) for alphabet, _ in STYLES}
    for number, (alphabet, pattern) in enumerate(STYLES):
        day = days_ago(17 - number)
        texts = (pattern.format(letter) for letter in letters[alphabet])
        type_everything(texts, day)
        look_everywhere(day)
        look_at_someone_elses_edit(texts)


# Someone can be invited only if there are settings for mail, though it needn't arrive.
os.environ.update(SMTP="127.0.0.1:1", MAIL_FROM="app@example.com", SITE_URL="https://app.example")
for check in (
    a_slip_between_hebrew_names_points_at_where_it_ends,
    an_override_at_the_end_of_a_name_turns_nothing_around,
    a_pile_of_accents_in_a_name_covers_no_other_line,
    nothing_typed_disturbs_other_words,
):
    os.environ["DATA"] = os.path.abspath(check.__name__)
    with server(), open_tab(URL, cookies) as tab:
        call("playbook/use_suggested")
        set_lifetime(facts()[2], 30)
        set_lifetime(facts()[7], 25)
        deal = call("deals/open", customer="Northwind", title="Fleet tracking", value=120_000)
        add_witness(deal, "Dana", facts(), days_ago(19))
        check()
