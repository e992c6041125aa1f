import test_tabs { css, open_tab }
import ../page_helpers { enter, sample_totals, totals, weekly_field }

with test_tabs

test "a rate belongs to the chart that's showing" {
  tab = open_tab("/")
  tab.click("Current chart")
  enter(tab, "Overtime rate", "60%")

  // Jonas has 90 minutes of overtime at $23.90, which gains a tenth. So do Femi's 6 hours at $28.10
  // and Kiri's 90 minutes at $20.40, where it now beats the weekend's 50%.
  expect totals(tab) == ["$12,364.15", sample_totals[1]]
  tab.click("Proposed chart")
  expect tab.value("Overtime rate") == "50"
}

test "a rate that's typed just before changing charts goes to the chart it was typed on" {
  tab = open_tab("/")
  tab.type("Night rate", "35")
  tab.click("Current chart")
  expect tab.value("Night rate") == "25" and totals(tab)[0] == sample_totals[0]
  tab.click("Proposed chart")
  expect tab.value("Night rate") == "35"
}

test "a rate or a threshold that makes no sense changes nothing" {
  tab = open_tab("/")
  for text in ["", "lots", "-5", "1001", "2%5"] {
    enter(tab, "Night rate", text)
    enter(tab, weekly_field, text)
    expect totals(tab) == sample_totals and tab.value("Night rate") == "30"
  }

  expect tab.screen().contains("Enter from 0 to 168 hours.")
}

test "a rate can't be blank, and may have the percent sign that a threshold can't" {
  tab = open_tab("/")
  enter(tab, "Night rate", "")
  expect tab.is_visible("Enter a percentage from 0 to 1000.") and tab.value("Night rate") == "30"
  enter(tab, "Night rate", "12,5%")
  expect tab.value("Night rate") == "12.5"
  enter(tab, weekly_field, "35%")
  expect tab.is_visible("Enter from 0 to 168 hours.") and tab.value(weekly_field) == "38"
}

test "raising the threshold takes away overtime" {
  tab = open_tab("/")
  tab.click("Current chart")
  enter(tab, weekly_field, "41.5")

  // Jonas loses half of $23.90 for 90 minutes, and Femi half of $28.10 for an hour. The rest of the
  // overtime was at the weekend, which pays the same.
  expect totals(tab)[0] == "$12,308.67"
}

test "a pair adds or competes, and the page warns when competing lowers pay" {
  tab = open_tab("/")
  expect tab.attribute("Night & Weekend: Highest", "aria-pressed") == "true"
  expect tab.count(css(".setback")) == 0
  enter(tab, "Weekend rate", "60")
  expect tab.texts(css(".setback"))
    == ["Night + Overtime pays +80%, but that drops to +60% when Weekend applies too."]

  tab.click("Night & Weekend: Add")
  expect tab.count(css(".setback")) == 0 and tab.count(css(".week .replaced")) == 0
}
