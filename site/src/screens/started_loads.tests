// How the Diary keeps today's loads once a visit has started them.
import test_tabs { css, role }
import ../books { awa, big, binta, cheikh, demba, diary_book, emma, page_of, small, truck_in }
import ../steps { left_empty, not_empty, open_with, record_visit, restored_on_a_phone, save_day }
import ./diary_steps {
  book_today, cancel, do_job, first_plan, plan, switch_truck, warnings_on_calls,
}

with test_tabs

test "a visit from a stop has its truck chosen, and marks the job done until it's removed" {
  set_time_limit(120s)
  tab = open_with(diary_book([awa, binta, demba], day: 1), "/diary")
  tab.click(css("[aria-label=Small] ul:last-child button", text: "Record visit"))
  expect tab.value("Truck") == "{small}"
  tab.click("Cancel")

  record_visit(tab, "Awa", 2800, left_empty, day: "2027-03-01")
  record_visit(tab, "Binta", 1000, not_empty, day: "2027-03-01")
  tab.reload()
  done = "Big 1 of 1 trip, Awa Done, Binta Done, Small 2 of 2 trips, Demba, Demba"
  expect plan(tab, "Mar 1") == done
  tab.visit(page_of(cheikh))
  tab.click("Book Cheikh")
  tab.type("Day", "2027-03-01")
  expect tab.has_text(role(:alert), "There's no room that day.")

  tab.visit(page_of(binta))
  expect tab.has_text(css(".level"), "About 2,000 L today.")
  tab.click("Book Binta")
  save_day(tab, "2027-03-02")
  tab.visit("/diary")
  expect plan(tab, "Mar 1") == done
  expect plan(tab, "Mar 2") == "Big 0 of 1 trip, Small 1 of 2 trips, Binta"

  tab.visit(page_of(awa))
  tab.click("Change the visit of Mar 1, 2027")
  tab.click("Remove visit")
  expect tab.texts(css(".booking")) == ["Booked for Mon, Mar 1"]
  tab.visit("/diary")
  expect plan(tab, "Mar 1") == done.replace("Awa Done", "Awa")
}

test "a new booking doesn't join a load that's done, or move it to another truck" {
  set_time_limit(120s)
  tab = open_with(diary_book([awa], day: 1), "/diary")
  do_job(tab, "Awa")
  expect not book_today(tab, "Binta", binta)
  expect plan(tab, "Mar 1") == "Big 0 of 1 trip, Small 2 of 2 trips, Awa Done, Binta"
  tab.click("Copy for the driver of Small on Mar 1")
  expect (tab.copied() else "").lines().filter(it => not it.is_empty()) == [
    "Monday, March 1, 2027",
    "Small: 2 of 2 trips",
    "Load 1: 3,000 of 4,000 L",
    "Awa · Done",
    "77 000 00 10",
    "Yoff",
    "3,000 L · 10 m of hose",
    "Load 2: 3,000 of 4,000 L",
    "Binta",
    "77 000 00 20",
    "Yoff",
    "3,000 L · 10 m of hose",
  ]

  expect not book_today(tab, "Demba", demba)
  expect book_today(tab, "Cheikh", cheikh)
  full = "No room, Cheikh, Big 1 of 1 trip, Demba, Small 2 of 2 trips, Awa Done, Binta"
  expect plan(tab, "Mar 1") == full
  tab.reload()
  expect plan(tab, "Mar 1") == full

  phone = restored_on_a_phone(tab)
  phone.click("Diary")
  expect plan(phone, "Mar 1") == full
}

test "a truck that breaks down keeps the load that it has done" {
  set_time_limit(120s)
  tab = open_with(diary_book([awa, binta, demba], day: 1), "/diary")
  for name in ["Awa", "Binta"] { do_job(tab, name) }
  switch_truck(tab, "Big")
  expect plan(tab, "Mar 1")
    == "Big 1 of 1 trip · Not working, Awa Done, Binta Done, Small 2 of 2 trips, Demba, Demba"
  expect tab.texts(css("h4"))
    == ["Load 1: 6,000 of 8,000 L", "Load 1: 4,000 of 4,000 L", "Load 2: 2,000 of 4,000 L"]
  expect warnings_on_calls(tab).is_empty()
}

test "a cancellation doesn't give back the trips that were made" {
  set_time_limit(120s)
  tab = open_with(diary_book([awa, binta, demba], day: 1), "/diary")
  do_job(tab, "Demba")
  cancel(tab, "Binta")
  after = "Big 1 of 1 trip, Awa, Small 2 of 2 trips, Demba Done, Demba Done"
  expect plan(tab, "Mar 1") == after
  expect book_today(tab, "Cheikh", cheikh)
  expect plan(tab, "Mar 1") == "No room, Cheikh, {after}"
  expect warnings_on_calls(tab) == ["No room on Mon, Mar 1 for Cheikh. See the Diary"]
}

test "a waiting stop leaves a started load if its truck stops, or if it's moved" {
  set_time_limit(120s)
  tab = open_with(diary_book([awa, binta], day: 1), "/diary")
  do_job(tab, "Awa")
  together = "Big 1 of 1 trip, Awa Done, Binta, Small 0 of 2 trips"
  expect plan(tab, "Mar 1") == together
  switch_truck(tab, "Big")
  expect plan(tab, "Mar 1") == "Big 1 of 1 trip · Not working, Awa Done, Small 1 of 2 trips, Binta"
  expect tab.texts(css("h4")) == ["Load 1: 3,000 of 8,000 L", "Load 1: 3,000 of 4,000 L"]
  tab.click("Undo")
  expect plan(tab, "Mar 1") == together
  for day in ["2027-03-02", "2027-03-01"] {
    tab.reload()
    tab.click("Move or cancel Binta")
    save_day(tab, day)
  }

  expect plan(tab, "Mar 1") == "Big 1 of 1 trip, Awa Done, Small 1 of 2 trips, Binta"
}

test "a load is no longer started once its visit is removed" {
  set_time_limit(120s)
  tab = open_with(diary_book([awa], day: 1), "/diary")
  do_job(tab, "Awa")
  _ = book_today(tab, "Binta", binta)
  tab.click("Awa")
  tab.click("Change the visit of Mar 1, 2027")
  tab.click("Remove visit")
  tab.click("Diary")
  expect plan(tab, "Mar 1") == "Big 1 of 1 trip, Awa, Binta, Small 0 of 2 trips"
  expect tab.texts(css("h4")) == ["Load 1: 6,000 of 8,000 L"]
}

test "recording a visit changes no load, and the form's warning goes by the loads as they are" {
  set_time_limit(120s)
  var saved = diary_book([awa, emma, binta], day: 1)
  truck_in(edit saved, big).trips = 2
  truck_in(edit saved, small).trips = 1
  tab = open_with(saved, "/diary")
  expect plan(tab, "Mar 1") == "Big 2 of 2 trips, Awa, Binta, Emma, Small 0 of 1 trip"
  record_visit(tab, "Awa", 2800, left_empty)
  expect plan(tab, "Mar 1") == "Big 2 of 2 trips, Awa Done, Binta, Emma, Small 0 of 1 trip"
  expect not book_today(tab, "Cheikh", cheikh)
  expect plan(tab, "Mar 1") == "Big 2 of 2 trips, Awa Done, Binta, Emma, Small 1 of 1 trip, Cheikh"
}

test "a job that's done under No room stays there, and takes no trip" {
  set_time_limit(120s)
  tab = open_with(diary_book([awa, binta, demba, cheikh], day: 1), "/diary")
  record_visit(tab, "Cheikh", 2800, left_empty, truck: "Someone else's")
  cancel(tab, "Binta")
  cancel(tab, "Demba")
  expect plan(tab, "Mar 1") == "No room, Cheikh Done, Big 0 of 1 trip, Small 1 of 2 trips, Awa"
  expect tab.texts(css(".reason")) == ["It takes none of the trucks' trips."]
  expect warnings_on_calls(tab).is_empty()
}

test "a started load stays put whichever truck the visit names, and later days don't mind it" {
  set_time_limit(120s)
  tab = open_with(diary_book([awa], day: 1), "/diary")
  record_visit(tab, "Awa", 2800, left_empty, truck: "Big")
  for (name, tank) in [("Awa", awa), ("Binta", binta)] {
    tab.visit(page_of(tank))
    tab.click("Book {name}")
    save_day(tab, "2027-03-04")
  }

  tab.click("Diary")
  expect plan(tab, "Mar 1") == "Big 0 of 1 trip, Small 1 of 2 trips, Awa Done"
  expect plan(tab, "Mar 4") == "Big 1 of 1 trip, Awa, Binta, Small 0 of 2 trips"
}

test "a job with no room that's done anyway is no longer warned of" {
  tab = open_with(diary_book([awa, binta, demba, cheikh], day: 1), "/diary")
  record_visit(tab, "Cheikh", 3000, left_empty, day: "2027-03-01")
  tab.reload()
  expect plan(tab, "Mar 1") == "No room, Cheikh Done, {first_plan}"
  tab.click("Calls")
  expect tab.count(role(:alert)) == 0
}
