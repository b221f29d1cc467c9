import json
import test_tabs { css, open_tab }
import ./steps { add_appliance, glance }

with test_tabs

// This is the form that was saved before ids had a claim.
test "a workbook that was saved by an earlier version still opens" {
  saved = """
    \{"tariff":\{"steps":[\{"up_to":200,"rate":3.00}],"top_rate":4.50,"surcharge":30.00,"fixed":150.00,
    "bands":[\{"cutoff":400,"percent":50.00,"cap":800.00,"waives_fixed":false}]},
    "households":[\{"id":7,"name":"Flat 7","days":31,"appliances":[
    \{"id":1,"kind":"air_conditioner","name":"AC","watts":1200,"count":1,"hours":7.00,
    "is_cooling":true,"is_on":true},
    \{"id":2,"kind":"fan","name":"Fans","watts":70,"count":3,"hours":10.00,
    "is_cooling":false,"is_on":true}]}]}
    """
  tab = open_tab("/")
  tab.store(:local, "workbook", saved)
  tab.reload()
  expect glance(tab) == "₹908.55 326 units" and tab.count(css(".alert")) == 0
  expect tab.value("Units on the printed bill") == "" and tab.count(css(".kept")) == 0
}

test "there's room beside an appliance or a household that has the largest id" {
  tab = open_tab("/")
  saved = json.encode(workbook.example())
    .replace(`"id":8,`, `"id":9223372036854775807,`)
    .replace(`"id":3,"name"`, `"id":9223372036854775807,"name"`)
  tab.store(:local, "workbook", saved)
  tab.reload()
  add_appliance(tab, "Geyser")
  expect glance(tab) == "₹2,598.55 459 units"
  tab.click("New household")
  tab.click("Save")
  tab.reload()
  expect tab.texts(css("#toolbar option:checked")) == ["New household"]
  tab.type("Household", "Example: two ACs")
  expect glance(tab) == "₹3,654.80 584 units"
}
