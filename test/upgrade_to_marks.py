"""Starts the server on data that was saved by commit 6d9d5ea, before "Returned before" and "Two chargers".

The admin invited Kari, Ann, Bo and Cy. Ann and Bo each claimed 6 kr for 20:00 to 23:00 on 1 December
2026. Kari returned both, both were handed in again, and she accepted Bo's. Cy claimed 200 kr from
23:59 on the day before his charger changed. Bo then claimed for an hour of that morning, withdrew
that once it was returned, and claimed for the hour again.
"""
from fractions import Fraction

from built_server import Client, saved_before

NEW_CHARGER = {"first_day": "2026-11-01", "value": {"power": Fraction("2.3"), "area": "no4"}}


def marks(clerk, number):
    page = clerk.call("claim_page/open", id=clerk.call("claim_page/find", number=number))
    return page["row"]["marks"], page["withdrawn_after_return"]


with saved_before("marks") as start:
    with start() as port:
        kari = Client(port).sign_in("kari")
        assert marks(kari, "300001") == (["returned_before"], [])
        assert marks(kari, "400001") == ([], [])
        assert marks(kari, "400003") == (["returned_before"], [400002])
        assert marks(kari, "500001") == ([{"two_chargers": [NEW_CHARGER]}], [])
        rows = kari.call("review/queue")["rows"]
        assert [(row["standing"], len(row["marks"])) for row in rows] == [("within", 1)] * 3
        [line] = kari.call("payroll/in_month", month="2027-01")["lines"]
        assert (line["name"], line["amount"], line["numbers"]) == ("bo", 6, [400001])
