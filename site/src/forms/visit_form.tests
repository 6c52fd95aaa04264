import test_tabs { BrowserTab, css, open_tab, wait }
import ../books { awa, binta, cheikh, diary_book, page_of, small_book }
import ../steps { days_later, left_empty, not_empty, open_with, problems, record_visit, save_visit }

with test_tabs

fn visits(tab: BrowserTab) -> List<Text> { tab.texts(css("tbody tr")) }

fn chosen_truck(tab: BrowserTab) -> List<Text> {
  tab.texts(css("[name=truck] option[value='{tab.value("Truck")}']"))
}

test "a tank that's emptied leaves the call list, and gains a fill of its own" {
  tab = open_with(small_book(), "/")
  record_visit(tab, "Cheikh", 2500, left_empty)

  // Binta now borrows from Cheikh's 43 liters a day as well as Awa's 50, which makes 47.
  expect tab.texts(css(".round .name")) == ["Binta", "Awa"]
  expect tab.texts(css(".round .when-full strong")) == ["Full in 9 days", "Full in 11 days"]

  tab.visit(page_of(cheikh))
  expect visits(tab)[0] == "Mar 1, 2027 Small 2,500 L Left empty"
  expect tab.texts(css(".gauge")) == ["0%"] and tab.is_visible("Partly own history")
}

test "a tank that's partly emptied stays on the call list, with a later date" {
  tab = open_with(small_book(), "/")
  record_visit(tab, "Cheikh", 600, not_empty)
  expect tab.texts(css("[aria-label=Pikine] .gauge")) == ["76%"]
  expect tab.texts(css("[aria-label=Pikine] .when-full")) == ["Full in 12 days Similar households"]
}

test "the form doesn't guess whether the tank was left empty" {
  tab = open_with(small_book(), page_of(cheikh))
  tab.click("Record visit to Cheikh")
  tab.type(css("[name=liters]"), "2000")
  tab.click("Save")
  expect problems(tab).size == 1 and visits(tab).size == 1
}

test "the form starts with the first working truck that reaches the tank, or else someone else's" {
  tab = open_with(diary_book(), page_of(awa))
  tab.click("Record visit to Awa")
  expect chosen_truck(tab) == ["Big"]
  tab.visit("/trucks")
  tab.click("Working: Small")
  tab.visit(page_of(cheikh))
  tab.click("Record visit to Cheikh")
  expect chosen_truck(tab) == ["Someone else's"]
}

test "for a missed booking it starts with that truck too, and with today's date" {
  // The Diary had Awa on Small.
  tab = days_later(open_with(diary_book([awa], day: 1), "/diary"), 1, "/diary")
  tab.click(css(".missed button", text: "Record visit"))
  expect chosen_truck(tab) == ["Big"] and tab.value("Date") == "2027-03-02"
}

test "mistakes are explained, and what was typed stays" {
  tab = open_with(small_book(), page_of(cheikh))
  record_visit(tab, "Cheikh", none, left_empty)
  expect problems(tab) == ["Enter how many liters your truck removed."]
  save_visit(tab, 0, left_empty)
  expect problems(tab) == ["Enter from 50 to 100,000 liters. One cubic meter is 1,000 liters."]
  save_visit(tab, 25000, left_empty)
  expect problems(tab)
    == ["This tank only holds 2,500 L. If it's really larger, change its size first."]
  save_visit(tab, 2500, left_empty, day: "2027-03-02")
  expect problems(tab) == ["A visit can't be in the future."]
  save_visit(tab, 2500, left_empty, day: "2027-01-01")
  expect problems(tab) == ["The book already has it left empty on that day."]
  save_visit(tab, 2500, left_empty, day: "0027-01-01")
  expect problems(tab).size == 1 and tab.value(css("[name=liters]")) == "2500"

  tab.click("Cancel")
  expect visits(tab).size == 1 and tab.is_disabled("Undo")
}

test "fewer than 50 liters are refused, whoever's truck it was" {
  truck = each("Small", "Someone else's")
  tab = open_with(small_book(), page_of(cheikh))
  tab.click("Record visit to Cheikh")
  tab.type("Truck", truck)
  for (liters, afterward) in [(4, left_empty), (49, left_empty), (49, not_empty)] {
    save_visit(tab, liters, afterward)
    expect problems(tab) == ["Enter at least 50 liters. One cubic meter is 1,000 liters."]
  }

  expect visits(tab).size == 1
  save_visit(tab, 50, left_empty)
  expect visits(tab)[0] == "Mar 1, 2027 {truck} 50 L Left empty"
}

test "a date from the customer's memory puts an undated tank on the list" {
  tab = open_with(small_book(), "/")

  // 81 days at 50 liters would be 4,050.
  record_visit(tab, "Emma", none, left_empty, day: "2026-12-10", truck: "Someone else's")
  expect tab.texts(css("[aria-label=Ngor] .when-full strong")) == ["Likely full since Feb 28"]
  expect tab.count(css(".aside")) == 0
}

test "a visit can be corrected or removed" {
  tab = open_with(small_book(), page_of(binta))
  tab.click("Change the visit of Feb 11, 2027")
  expect tab.value(css("[name=liters]")) == "1250" and tab.is_checked(not_empty)
  tab.type(css("[name=liters]"), "1000")
  tab.click("Save")
  expect visits(tab) == ["Feb 11, 2027 Big 1,000 L Not empty", "Jan 1, 2027 Big 3,000 L Left empty"]
  expect tab.texts(css(".gauge")) == ["96%"]

  tab.click("Change the visit of Feb 11, 2027")
  tab.click("Remove visit")
  expect tab.texts(css(".gauge")) == ["98%"]
}

test "a visit that another tab removed isn't brought back by a form that was left open" {
  office = open_with(small_book(), page_of(binta))
  yard = open_tab(page_of(binta))
  for tab in [office, yard] { tab.click("Change the visit of Feb 11, 2027") }
  yard.click("Remove visit")
  wait(1s)
  office.click("Save")
  expect problems(office) == ["This has been removed from the book, perhaps in another tab."]
  expect visits(office).size == 1
}

test "two tabs that correct different parts of a visit both have their way" {
  office = open_with(small_book(), page_of(binta))
  yard = open_tab(page_of(binta))
  for tab in [office, yard] { tab.click("Change the visit of Feb 11, 2027") }
  office.type(css("[name=liters]"), "900")
  yard.type("Truck", "Small")
  yard.click(left_empty)
  yard.click("Save")
  wait(1s)
  office.click("Save")
  expect visits(office)[0] == "Feb 11, 2027 Small 900 L Left empty"
}
