"""Starts the server on data that was saved by commit 81effe9, before there were tariffs.

The admin entered 6 kW in NO1 for Kari, Ann and Bo, and 100, 50 and 60 øre for 20:00 to 23:00 on
1 December 2026. Ann and Bo each claimed 6 kr for 9 kWh in those hours, and Kari accepted Ann's.
"""
from fractions import Fraction

from built_server import Client, saved_before

OLD_RANGE = {"lowest": Fraction("4.80"), "highest": Fraction("7.80")}
NEW_RANGE = {"lowest": Fraction("9.82"), "highest": Fraction("12.64")}
DAYTIME = {"from": 6, "until": 22, "days": "weekdays"}
TARIFF = {
    "supply": {"market": {"markup": 4, "share": 90, "threshold": 75}},
    "grid_rent": {"day_rate": 40, "night_rate": 20, "daytime": DAYTIME},
    "vat": 25,
}


def check_accepted_claim(kari, ann):
    [row] = ann.call("claim_lists/ledger")["rows"]
    assert (row["stage"], row["standing"], row["range"]) == ("accepted", "within", OLD_RANGE)
    page = ann.call("claim_page/open", id=row["id"])
    hours = [(hour["price"], hour.get("parts"), hour["cheapest"]) for hour in page["appraisal"]["hours"]]
    assert hours == [(100, None, 0), (50, None, 6), (60, None, 3)]
    assert page["appraisal"]["range"] == OLD_RANGE

    [line] = kari.call("payroll/in_month", month="2027-01")["lines"]
    assert (line["name"], line["claims"], line["energy"], line["amount"]) == ("ann", 1, 9, 6)
    return page


def waiting_claims(kari):
    return [(row["employee"], row["standing"], row["range"]) for row in kari.call("review/queue")["rows"]]


with saved_before("tariffs") as start:
    with start() as port:
        kari, ann = Client(port).sign_in("kari"), Client(port).sign_in("ann")
        first_page = check_accepted_claim(kari, ann)
        assert waiting_claims(kari) == [("bo", "within", OLD_RANGE)]
        for home in kari.call("tariffs/list"):
            assert home["list"] == []
            if home["name"] in ("ann", "bo"):
                kari.call("tariffs/enter", employee_id=home["id"], seen=[], first_day="2026-01-01", tariff=TARIFF)
        assert check_accepted_claim(kari, ann) == first_page

    # The second start reads what the first one wrote.
    with start() as port:
        kari, ann = Client(port).sign_in("kari"), Client(port).sign_in("ann")
        assert check_accepted_claim(kari, ann) == first_page
        assert waiting_claims(kari) == [("bo", "below", NEW_RANGE)]
