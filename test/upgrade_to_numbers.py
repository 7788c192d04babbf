"""Starts the server on data that was saved by commit 79ae88a, before claims had numbers.

The admin invited Kari, Ann and Bo, gave each 6 kW in NO1, and entered 100, 50 and 60 øre for 20:00
to 23:00 on 1 December 2026. Ann claimed for 3 kWh at 22:00, at 20:00 and at 21:00, and Bo claimed
for the whole night just after her first. Kari accepted Ann's first and returned her second. Ann
withdrew the third, and then corrected the second from 3.00 to 2.90 kr.
"""
from fractions import Fraction

from built_server import Client, saved_before

OLD_CLAIMS = [
    (300001, "22:00:00", 3, Fraction("1.80"), ["ann waiting", "kari accepted"]),
    (300002, "20:00:00", 3, Fraction("2.90"), ["ann waiting", "kari returned", "ann waiting"]),
    (300003, "21:00:00", 3, Fraction("1.50"), ["ann waiting", "ann withdrawn"]),
]
AGAIN = {
    "plugged_in": {"day": "2026-12-01", "time": "21:00"},
    "unplugged": {"day": "2026-12-01", "time": "22:00"},
    "energy": 3,
    "cost": 1.5,
}


def summary(employee, claim_id):
    page = employee.call("claim_page/open", id=claim_id)
    row, steps = page["row"], [f"{step['by_name']} {step['stage']}" for step in page["history"]]
    return row["number"], page["entry"]["plugged_in"]["time"], row["energy"], row["cost"], steps


with saved_before("numbers") as start:
    # The first start gives the numbers, and the second reads what that wrote.
    for is_last in (False, True):
        with start() as port:
            kari, ann = Client(port).sign_in("kari"), Client(port).sign_in("ann")
            rows = ann.call("claim_lists/ledger")["rows"]
            assert [summary(ann, row["id"]) for row in rows] == OLD_CLAIMS
            assert [row["number"] for row in kari.call("review/queue")["rows"]] == [400001, 300002]
            [line] = kari.call("payroll/in_month", month="2027-01")["lines"]
            assert (line["name"], line["amount"], line["numbers"]) == ("ann", Fraction("1.80"), [300001])

            if is_last:
                assert summary(ann, ann.call("claims/hand_in", typed=AGAIN))[0] == 300004
                # She had no claims when the series were given out.
                assert summary(kari, kari.call("claims/hand_in", typed=AGAIN))[0] == 200001
