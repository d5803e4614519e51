"""The calls that several scripts make to the built server."""
import datetime

from built_server import call

TODAY = datetime.datetime.now(datetime.timezone.utc).date()


def days_ago(count):
    return str(TODAY - datetime.timedelta(days=count))


def facts():
    return [fact for stage in call("playbook/list") for fact in stage["facts"]]


def set_lifetime(fact, days):
    call("playbook/set_lifetime", id=fact["id"], lifetime={"was": fact.get("lifetime"), "now": days})


def rename_stage(index, name):
    stage = call("playbook/list")[index]
    call("playbook/rename_stage", id=stage["id"], name={"was": stage["name"], "now": name})


def rename_me(name):
    call("account/rename", name={"was": call("account/my_name"), "now": name})


def add_witness(deal, name, confirmed, day):
    """Adds a contact who has confirmed those facts, and returns their id."""
    contact = call("contacts/add", deal_id=deal, profile={"name": name, "job": ""})
    for fact in confirmed:
        call("confirmations/add", deal_id=deal, seen=fact, contact_id=contact, day=day, note="")
    return contact
