"""Enters a year of prices, chargers and tariffs, and hands in the longest session and one for every night.

Each range is compared with one that's worked out here in exact fractions, by Python's own clocks.
One employee has another power every day, so each of her claims has to be accepted alone. For a second
it's entered anew but stays the same, so his are accepted at once. A third then hands in all the claims that the server will take.
"""
import functools, math, random, sys, tempfile, urllib.error
from datetime import date, datetime, timedelta
from fractions import Fraction
from zoneinfo import ZoneInfo

from built_server import PASSWORD, Client, running, wait_for

OSLO = ZoneInfo("Europe/Oslo")
DAYS = [date(2025, 1, 1) + timedelta(n) for n in range(365)]


def minute(day, clock="00:00"):
    return int(datetime.fromisoformat(f"{day}T{clock}").replace(tzinfo=OSLO).timestamp()) // 60


def hours_of(day):
    return range(minute(day) // 60, minute(day + timedelta(1)) // 60)


random.seed(1)
POWERS = {day: Fraction(random.randint(600, 4300), 100) for day in DAYS}
ONE_POWER = dict.fromkeys(DAYS, Fraction("7.4"))
PRICES = {hour: Fraction(random.randint(-2000, 60000), 100) for day in DAYS for hour in hours_of(day)}


def any_tariff():
    def rate():
        return Fraction(random.randint(0, random.choice([10_000, 100_000])), 100)

    market = {"markup": rate(), "share": random.randint(0, 100), "threshold": rate()}
    start, end = sorted(random.sample(range(25), 2))
    daytime = {"from": start, "until": end, "days": random.choice(["weekdays", "every_day"])}
    return {
        "supply": random.choice([{"market": market}, {"market": market}, {"fixed": rate()}]),
        "grid_rent": {"day_rate": rate(), "night_rate": rate(), "daytime": daytime},
        "vat": random.randint(0, 100),
    }


# The first days have no tariff, and after that most days begin a new one.
TARIFFS = {day: any_tariff() for day in DAYS[10:] if random.random() < 0.7}


@functools.cache
def home_price(hour):
    clock = datetime.fromtimestamp(hour * 3600, OSLO)
    begun = [day for day in TARIFFS if day <= clock.date()]
    if not begun:
        return PRICES[hour]

    tariff = TARIFFS[max(begun)]
    if market := tariff["supply"].get("market"):
        support = max(PRICES[hour] - market["threshold"], 0) * Fraction(market["share"], 100)
        power = PRICES[hour] + market["markup"] - support
    else:
        power = tariff["supply"]["fixed"]

    daytime = tariff["grid_rent"]["daytime"]
    has_day_rate = daytime["days"] == "every_day" or clock.strftime("%a") not in ("Sat", "Sun")
    is_day = has_day_rate and clock.hour in range(daytime["from"], daytime["until"])
    rent = tariff["grid_rent"]["day_rate" if is_day else "night_rate"]
    hundredths = (power + rent) * (100 + tariff["vat"])
    return Fraction(math.floor(abs(hundredths) + Fraction(1, 2)), 100 if hundredths >= 0 else -100)


def ore_for(minute_prices, energy, power):
    """Charges at full power through the minutes in the order given."""
    whole, part = divmod(energy * 60 / power, 1)
    return (sum(minute_prices[:whole]) + part * minute_prices[whole]) * power / 60


def expected_range(start, end, energy, power):
    by_price = sorted(home_price(m // 60) for m in range(start, end))
    lowest, highest = ore_for(by_price, energy, power), ore_for(by_price[::-1], energy, power)
    return {"lowest": Fraction(math.floor(lowest), 100), "highest": Fraction(math.ceil(highest), 100)}


def add_employee(clerk, log_path, name, powers):
    email, employee = f"{name}@example.com", Client(clerk.port)
    clerk.call("people/invite", name=name, email=email, role="employee")
    code = wait_for(log_path, rf"(?s){email}.*?/reset#([\w.-]+)")[1]
    employee.call("reset/set_password", code=code, password=PASSWORD)
    employee.sign_in(name)
    own_id, seen = employee.call("account/me")["id"], []
    for day in DAYS:
        charger = {"power": powers[day], "area": "no1"}
        clerk.call("chargers/enter", employee_id=own_id, seen=seen, first_day=str(day), charger=charger)
        seen.append({"first_day": str(day), "value": charger})
    return employee


def add_tariffs(clerk, employee):
    own_id, seen = employee.call("account/me")["id"], []
    for day, tariff in TARIFFS.items():
        clerk.call("tariffs/enter", employee_id=own_id, seen=seen, first_day=str(day), tariff=tariff)
        seen.append({"first_day": str(day), "value": tariff})


def hand_in(employee, powers, first, last, energy):
    """Claims the lowest possible cost, and returns the claim's id and the range it should have."""
    bounds = expected_range(minute(first, "17:41"), minute(last, "07:13"), energy, powers[first])
    typed = {
        "plugged_in": {"day": str(first), "time": "17:41"},
        "unplugged": {"day": str(last), "time": "07:13"},
        "energy": energy,
        "cost": max(bounds["lowest"], 0),
    }
    return employee.call("claims/hand_in", typed=typed), bounds


def add_prices(clerk):
    lines = [" ".join([str(day)] + [str(float(PRICES[h])) for h in hours_of(day)]) for day in DAYS]
    assert clerk.call("prices/paste", area="no1", text="\n".join(lines)) == 365


def check_a_year(clerk, employee, powers):
    add_tariffs(clerk, employee)
    nights = [(day, day + timedelta(1)) for day in DAYS[31:-1]]
    claims = [hand_in(employee, powers, DAYS[0], DAYS[31], Fraction("2500.01"))]
    claims += [hand_in(employee, powers, first, last, Fraction("41.37")) for first, last in nights]
    rows = clerk.call("review/queue")["rows"]
    assert {row["id"]: row["range"] for row in rows} == dict(claims)
    assert [[it["first_day"] for mark in row["marks"] for it in mark["two_chargers"]] for row in rows] == [
        [str(day) for day in DAYS if first < day <= last and powers[day] != powers[first]]
        for first, last in [(DAYS[0], DAYS[31])] + nights
    ]

    clerk.call("review/accept_routine", seen=[row for row in rows if not row["marks"]])
    for row in rows:
        if row["marks"]:
            clerk.call("review/decide", seen=row, verdict="accept", remark="It was the first one")

    hours = employee.call("claim_page/open", id=claims[0][0])["appraisal"]["hours"]
    assert len(hours) > 700 and all(it["price"] == home_price(it["hour"]) for it in hours)
    [line] = [it for it in clerk.call("payroll/in_month")["lines"] if it["name"] == rows[0]["employee"]]
    assert line["amount"] == sum(max(bounds["lowest"], 0) for _, bounds in claims)
    numbers = {row["id"]: row["number"] for row in rows}
    assert line["numbers"] == [numbers[claim_id] for claim_id, _ in claims]


def one_hour(day, hour):
    times = [{"day": str(day), "time": f"{hour}:{minutes}"} for minutes in ("00", "59")]
    return {"plugged_in": times[0], "unplugged": times[1], "energy": 5, "cost": 5}


def check_a_flood(employee):
    """Five sessions a day for a year are all taken, but handing in and withdrawing has an end."""
    for day in DAYS:
        for hour in range(10, 15):
            employee.call("claims/hand_in", typed=one_hour(day, hour))

    again = one_hour(DAYS[0], 20)
    try:
        for _ in range(3000):
            employee.call("claims/withdraw", id=employee.call("claims/hand_in", typed=again), seen=again)
    except urllib.error.HTTPError as refusal:
        assert "2 000 claims this year" in refusal.read().decode()
    rows = employee.call("claim_lists/ledger")["rows"]
    assert len(rows) == 2000, f"one employee saved {len(rows)} claims"
    assert [row["number"] for row in rows] == list(range(300001, 302001))
    assert employee.call("claim_page/find", number="302 000") == rows[-1]["id"]


with tempfile.TemporaryDirectory() as folder, running(sys.argv[1], folder) as port:
    clerk = Client(port).sign_in("admin")
    ann, bo = (add_employee(clerk, f"{folder}/log", name, POWERS) for name in ("ann", "bo"))
    add_prices(clerk)
    check_a_year(clerk, ann, POWERS)
    check_a_year(clerk, add_employee(clerk, f"{folder}/log", "cy", ONE_POWER), ONE_POWER)
    check_a_flood(bo)
