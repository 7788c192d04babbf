// A small office and one December night, which the scenes for the owner's cases start from.
import server/scenarios { TestClient }
import ../share/units { Cost, Energy }
import ./account { signed_in }
import ./chargers { driver }
import ./claims { entry_for }
import ./entry { Entry }
import ./prices { set_prices }

// Kari is a clerk, and Ann and Bo are employees.
pub data Office {
  admin: TestClient,
  kari: TestClient,
  ann: TestClient,
  bo: TestClient,
  kari_id: Text,
  ann_id: Text,
  bo_id: Text,
}

// The admin has given each of the three 6 kW in NO1.
pub fn unpriced_office() -> Office {
  ((kari, kari_id), (ann, ann_id), (bo, bo_id)) =
    (driver("kari", role: :clerk), driver("ann"), driver("bo"))
  Office { admin: signed_in("admin"), kari, ann, bo, kari_id, ann_id, bo_id }
}

// The admin has also entered the night's prices, so it costs 5.40 to 8.40 kr in NO1, and 18 in NO2.
pub fn priced_office() -> Office {
  office = unpriced_office()
  set_prices(office.admin, "2026-12-01", 20, [100, 50, 80])
  set_prices(office.admin, "2026-12-01", 20, [200, 200, 200], area: :no2)
  office
}

// The admin has entered market prices for the night instead.
pub fn market_office() -> Office {
  office = unpriced_office()
  set_prices(office.admin, "2026-12-01", 20, [100, 50, 60])
  office
}

// They're in the order that Ann hands them in.
pub fn three_hours() -> List<Entry> {
  [
    entry_for("2026-12-01 22:00", "2026-12-01 23:00", 3, 1.80),
    entry_for("2026-12-01 20:00", "2026-12-01 21:00", 3, 3.00),
    entry_for("2026-12-01 21:00", "2026-12-01 22:00", 3, 1.50),
  ]
}

// Returns their ids.
pub fn Office.hand_in_three_hours(self) -> List<Text> {
  three_hours().map(typed => @ann.send(Server.claims.hand_in(typed)))
}

pub fn december_night(cost: Cost = 6, energy: Energy = 9) -> Entry {
  entry_for("2026-12-01 20:00", "2026-12-01 23:00", energy, cost)
}
