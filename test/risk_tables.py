#!/usr/bin/env python3
"""Checks in Chromium that Risk's tables can be read at any width, whatever is in them."""
import bisect
import contextlib
import os
import pathlib
import random
import tempfile

from built_server import URL, call, cookies, server
from chromium import open_tab
from helpers import add_witness, days_ago, facts, rename_me, rename_stage, set_lifetime

TABLES = pathlib.Path(__file__).with_name("tables.js").read_text()
WIDTHS = [*range(360, 1301, 10), 768, 834, 1024, 1920]


def add_deal(title, customer, value, witnesses):
    """`witnesses` has the facts that each contact confirms."""
    deal = call("deals/open", customer=customer, title=title, value=value)
    for name, confirmed in witnesses.items():
        add_witness(deal, name, confirmed, days_ago(19))


def look_at(width):
    """Returns whether the deals are in rows, and not on cards."""
    tab.send("Emulation.setDeviceMetricsOverride", width=width, height=800, deviceScaleFactor=1, mobile=False)
    tab.wait_until(f"innerWidth == {width}")
    faults = tab.run("faults()")
    assert not faults, f"at {width}: {faults!a}"
    return tab.run("all('th').some(it => it.offsetWidth > 0)")


def look_at_each(widths, sort=None):
    tab.visit(f"{URL}/risk")
    tab.wait_until("document.querySelectorAll('table').length == 2")
    tab.run(TABLES)
    if sort is not None:
        tab.run(f"sortEachTable({sort})")
    for width in widths:
        look_at(width)

    # This closes in on the narrowest window that has rows, where the columns have the least room.
    bisect.bisect_left(range(1300), True, lo=360, key=look_at)


@contextlib.contextmanager
def fresh_server(rep):
    os.environ["DATA"] = os.path.join(tempfile.mkdtemp(dir="."), "data")
    with server():
        tab.set_cookies(URL, cookies)
        rename_me(rep)
        yield
        tab.send("Page.navigate", url="about:blank")


def three_deals(title="Fleet tracking", renamed={}):
    with fresh_server("Christopher"):
        call("playbook/use_suggested")
        set_lifetime(facts()[2], 30)
        set_lifetime(facts()[7], 25)
        for index, name in renamed.items():
            rename_stage(index, name)
        add_deal(title, "Northwind", 120_000, {"Dana": facts()})
        add_deal("Branch rollout", "Kestrel Bank", 12_380_000, {"Omar Haddad": facts()})
        add_deal("Infrastructure modernization", "Halcyon Pharmaceuticals", 85_000, {"Ruth Alvarez": facts()[:4]})
        look_at_each(WIDTHS)


def drawn_deals(seed):
    """A column is narrowest when it holds one everyday word, and the others hold long ones."""
    print(f"seed {seed}", flush=True)
    draw = random.Random(seed)

    def everyday():
        letters = draw.choice(["Unconfirmed", "Unconfirmed", "אבגדהוזחט"])
        return "".join(draw.sample(letters, len(letters)))

    def text(limit):
        long = "".join(draw.choices("WMwm", k=limit))
        several = " ".join(everyday() for _ in range(limit // 12))
        return draw.choice([everyday(), everyday(), several, long, f"{long[:limit - 12]} {everyday()}"])

    with fresh_server(text(100)):
        for _ in range(draw.choice([1, 4, 10])):
            call("playbook/add_stage", name=text(30), first_fact=text(120))
        for fact in facts()[draw.randrange(len(facts())):][:2]:
            set_lifetime(fact, 25)
        for _ in range(draw.choice([1, 1, 3])):
            seconded = facts()[:draw.choice([0, 1, 10])]
            value = draw.choice([0, 12_380_000, 1_000_000_000])
            add_deal(text(100), text(100), value, {text(100): facts(), text(100): seconded})

        # An Australian reads the widest sums, such as "USD 1,000,000,000".
        tab.send("Emulation.setUserAgentOverride", userAgent="test", acceptLanguage=draw.choice(["en-US", "en-AU"]))
        look_at_each([360, *draw.sample(range(361, 1300), 8), 1920], sort=draw.randrange(8))


with open_tab(URL, cookies) as tab:
    three_deals()
    three_deals(renamed={2: "נבחר", 3: "התחייבות סופית"})
    three_deals(title="T" + "w" * 99, renamed={2: "W" * 30})
    for seed in range(12):
        drawn_deals(seed)
