"""Starts the server on data that was saved by commit 0965144, before chargers had dates and
prices had authors.

Kari, a clerk, entered 6 kW in NO1 for herself, Ann and Bo, and the prices for 20:00 to 23:00 on
1 December 2026. She and Ann each claimed 6 kr for 9 kWh in those hours, and she accepted Ann's.
"""
from fractions import Fraction

from built_server import Client, saved_before

RANGE = {"lowest": Fraction("5.40"), "highest": Fraction("8.40")}
CHARGER = {"power": 6, "area": "no1"}
NIGHT = {
    "plugged_in": {"day": "2026-12-01", "time": "20:00:00", "is_repeat": False},
    "unplugged": {"day": "2026-12-01", "time": "23:00:00", "is_repeat": False},
    "energy": 9,
    "cost": 6,
}


def check_chargers(admin):
    dated = [{"first_day": "2000-01-01", "value": CHARGER}]
    chargers = {it["name"]: it["list"] for it in admin.call("chargers/list")}
    assert chargers == {"Admin": [], "kari": dated, "ann": dated, "bo": dated}, chargers


def check_accepted_claim(admin, ann):
    [row] = ann.call("claim_lists/ledger")["rows"]
    assert (row["stage"], row["accepted_on"], row["range"]) == ("accepted", "2027-01-09", RANGE)
    page = ann.call("claim_page/open", id=row["id"])
    assert (page["entry"], page["charger"]) == (NIGHT, CHARGER)
    assert [hour["price"] for hour in page["appraisal"]["hours"]] == [100, 50, 80]
    steps = [(step["by_name"], step["stage"]) for step in page["history"]]
    assert steps == [("ann", "waiting"), ("kari", "accepted")]

    [line] = admin.call("payroll/in_month", month="2027-01")["lines"]
    assert (line["name"], line["claims"], line["energy"], line["amount"]) == ("ann", 1, 9, 6)


def check_waiting_claim(admin, bo):
    bo.call("claims/hand_in", typed=NIGHT)
    queue = admin.call("review/queue")
    marks = [(row["employee"], row["range"], row["marks"]) for row in queue["rows"]]
    assert sorted(marks) == [("bo", RANGE, []), ("kari", RANGE, [])]
    admin.call("review/accept_routine", seen=queue["rows"])
    assert admin.call("review/queue")["rows"] == []


with saved_before("dated_chargers") as start:
    # The first start converts the data, and the second reads what that wrote.
    for is_last in (False, True):
        with start() as port:
            admin = Client(port).sign_in("admin")
            check_chargers(admin)
            check_accepted_claim(admin, Client(port).sign_in("ann"))
            if is_last:
                check_waiting_claim(admin, Client(port).sign_in("bo"))
