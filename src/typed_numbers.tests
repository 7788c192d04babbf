// A browser may take a comma or a point for the mark between thousands, whatever the person meant.
import test_tabs { BrowserTab, css, open_blank_tab }
import server/scenarios
import ./claim_lists
import ./main { play }
import ./office { driver, hand_in_new }
import ./page_steps { sign_in_by_form, type_claim }
import ./samples { night }

fn open_in(language: Str, name: Str, address: Str) -> BrowserTab {
  tab = open_blank_tab()
  tab.set_language(language)
  tab.visit(address)
  sign_in_by_form(tab, name, "a-password")
  tab
}

// The session lasts a month, so that a thousand times the energy can fit too.
fn claim_a_month(tab: BrowserTab, energy: Str, cost: Str) {
  type_claim(tab, from: "2027-01-01 20:00", to: "2027-02-01 06:00", energy: energy, cost: cost)
  tab.click("Hand in")
}

test "a cost with three digits after its mark is refused beside its field, and stays"
    with scenarios, test_tabs {
  play(() => {
    (ann, _) = driver("ann")
    (language, typed) = (each("en-US", "nb-NO"), each("10,523", "10.523"))
    tab = open_in(language, "ann", "/claims/new")
    claim_a_month(tab, "9", typed)
    expect ann.send(Server.claim_lists.ledger(none)).rows.is_empty()
    expect tab.attribute("Cost (kr)", "aria-invalid") == "true" and tab.value("Cost (kr)") == typed

    tab.type("Cost (kr)", if language == "nb-NO" { "10,52" } else { "10.52" })
    tab.click("Hand in")
    expect ann.send(Server.claim_lists.ledger(none)).rows.map(row => row.cost) == [10.52]
  })
}

test "such a cost is still refused after a reload, and a large one needs no mark"
    with scenarios, test_tabs {
  play(() => {
    (ann, _) = driver("ann")
    tab = open_in("en-US", "ann", "/claims/new")
    claim_a_month(tab, "9", "10,523")
    tab.reload()
    tab.click("Hand in")
    expect tab.texts(css(".field-error")) == ["Write at most two digits after a comma or point."]

    tab.type("Cost (kr)", "10523")
    tab.click("Hand in")
    tab.visit("/claims/{ann.send(Server.claim_lists.ledger(none)).rows[0].id}/correct")
    tab.click("Hand in again")
    expect tab.is_visible("ann claims 10 523.00 kr")
  })
}

table Language | tag: Str {
  english      | "en-US"
  norwegian    | "nb-NO"
  german       | "de-DE"
  french       | "fr-FR"
}

type NumberField = cost | energy | correction | price | power
type Whole = Int where 0 <= it <= 9
type Thousandths = Int where 1 <= it <= 999

// Fills in that field's form, sends it, and returns the tab and the field's label.
fn send(field: NumberField, language: Language, typed: Str) -> (BrowserTab, Text) {
  (ann, _) = driver("ann")
  match field {
    :cost | :energy => {
      tab = open_in(language.tag, "ann", "/claims/new")
      if field is :cost { claim_a_month(tab, "9", typed) } else { claim_a_month(tab, typed, "6") }
      (tab, if field is :cost { "Cost (kr)" } else { "Energy (kWh)" })
    }
    :correction => {
      id = hand_in_new(ann, night())
      tab = open_in(language.tag, "ann", "/claims/{id}/correct")
      tab.type("Cost (kr)", typed)
      tab.click("Hand in again")
      (tab, "Cost (kr)")
    }
    :price => {
      tab = open_in(language.tag, "admin", "/prices/no1/2027-01-01")
      tab.type("20:00", typed)
      tab.click("Save prices")
      (tab, "20:00")
    }
    :power => {
      tab = open_in(language.tag, "admin", "/chargers")
      tab.click("Change ann's charger")
      tab.type("First day", "2027-01-01")
      tab.type("Top power (kW)", typed)
      tab.type(css("dialog select"), "NO1 Oslo")
      tab.click("Save")
      (tab, "Top power (kW)")
    }
  }
}

test "no field saves a number that has three digits after its mark, in any language" (
  field: NumberField,
  language: Language,
  whole: Whole,
  thousandths: Thousandths,
  has_comma: Bool,
) with scenarios, test_tabs {
  set_time_limit(5m)
  typed = "{whole}{if has_comma { "," } else { "." }}{thousandths.zero_pad(3)}"
  play(() => {
    (tab, label) = send(field, language, typed)
    expect tab.count(css(".field-error")) == 1 and tab.attribute(label, "aria-invalid") == "true"
    expect tab.value(label) == typed
  })
}
