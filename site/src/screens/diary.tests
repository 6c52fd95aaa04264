import test_tabs { css, open_tab, role, wait }
import ../books { awa, big, binta, cheikh, demba, diary_book, emma, small, tank_in, truck_in }
import ../rules/samples { march }
import ../rules/tanks { Call }
import ../steps { days_later, left_empty, not_empty, open_with, record_visit, save_day }
import ./diary_steps { book_on, days, first_plan, plan }

with test_tabs

test "the Diary has today, and each later day that has bookings" {
  var saved = diary_book([awa], day: 9)
  saved.save_booking(emma, march(4), march(1))
  saved.set_call(binta, Call { day: march(1), answer: :needs_a_day })
  tab = open_with(saved, "/diary")
  expect days(tab)
    == ["Today · Monday, March 1, 2027", "Thursday, March 4, 2027", "Tuesday, March 9, 2027"]
  expect tab.has_text(css(".empty"), "Nothing is booked for today.")
  expect plan(tab, "Mar 9") == "Big 0 of 1 trip, Small 1 of 2 trips, Awa"
}

test "a job with no room is listed and warned of, until another is canceled" {
  tab = open_with(diary_book([awa, binta, demba, cheikh]), "/")
  expect tab.texts(role(:alert)) == ["No room on Thu, Mar 4 for Cheikh. See the Diary"]
  tab.click("See the Diary")
  expect plan(tab, "Mar 4") == "No room, Cheikh, {first_plan}"
  expect tab.texts(css(".reason")) == ["The working trucks that reach it have too few trips left."]
  tab.click("Move or cancel Binta")
  tab.click("Cancel booking")
  expect plan(tab, "Mar 4") == "Big 1 of 1 trip, Demba, Small 2 of 2 trips, Awa, Cheikh"
  tab.click("Calls")
  expect tab.count(role(:alert)) == 0
  tab.click("Diary")
  tab.click("Undo")
  expect plan(tab, "Mar 4") == "No room, Cheikh, {first_plan}"
}

test "a trip that a booking frees goes to the job that was waiting, and not to a later one" {
  set_time_limit(120s)
  day = each(2, 1)
  var saved = diary_book()
  truck_in(edit saved, small).trips = 1
  tab = open_with(saved, "/diary")
  for (name, tank, is_warned) in [
    ("Awa", awa, false),
    ("Cheikh", cheikh, true),
    ("Binta", binta, false),
  ] {
    expect book_on(tab, name, tank, day) == is_warned
  }

  full = "Big 1 of 1 trip, Awa, Binta, Small 1 of 1 trip, Cheikh"
  expect plan(tab, "Mar {day}") == full
  expect book_on(tab, "Emma", emma, day)
  expect plan(tab, "Mar {day}") == "No room, Emma, {full}"
}

test "a job that waited for a trip is listed in the order of booking, in the load that it joins" {
  var saved = diary_book([awa, cheikh, demba, binta], day: 1)
  truck_in(edit saved, big).trips = 2
  truck_in(edit saved, small).trips = 1
  tank_in(edit saved, demba).size = 1000
  tab = open_with(saved, "/diary")
  expect plan(tab, "Mar 1") == "Big 1 of 2 trips, Awa, Binta, Small 1 of 1 trip, Cheikh, Demba"
  tab.click("Copy for the driver of Small on Mar 1")
  expect (tab.copied() else "").lines().filter(it => it is "Cheikh" | "Demba").join(", ")
    == "Cheikh, Demba"
}

test "the plan follows a truck that another tab takes off the road, and a booking that's moved" {
  tab = open_with(diary_book([awa, binta, demba]), "/diary")
  yard = open_tab("/trucks")
  yard.click("Working: Big")
  wait(1s)
  expect plan(tab, "Mar 4")
    == "No room, Demba, Big 0 of 1 trip · Not working, Small 2 of 2 trips, Awa, Binta"
  yard.click("Working: Big")
  wait(1s)
  expect plan(tab, "Mar 4") == first_plan
  for day in ["2027-03-05", "2027-03-04"] {
    tab.click("Move or cancel Awa")
    save_day(tab, day)
    tab.reload()
  }

  expect plan(tab, "Mar 4") == "Big 1 of 1 trip, Demba, Small 2 of 2 trips, Binta, Awa"
}

test "an early visit ends a booking only if it left the tank empty since that was made" {
  var tab = open_with(diary_book([emma], day: 20), "/diary")
  record_visit(tab, "Emma", 4000, left_empty, day: "2027-02-20")
  tab = days_later(tab, 9, "/diary")
  record_visit(tab, "Emma", 500, not_empty, day: "2027-03-10")
  tab.reload()
  expect days(tab) == ["Today · Wednesday, March 10, 2027", "Saturday, March 20, 2027"]
  record_visit(tab, "Emma", 500, left_empty, day: "2027-03-10")
  tab.reload()
  expect days(tab) == ["Today · Wednesday, March 10, 2027"]
}

type Remedy = move | cancel | visit_that_day | later_visit

test "a booking stays missed until it's moved, canceled or visited" {
  remedy = each(Remedy.move, :cancel, :visit_that_day, :later_visit)
  var tab = open_with(diary_book([emma], day: 2), "/diary")
  for count in [2, 43] {
    tab = days_later(tab, count, "/diary")
    expect tab.texts(css(".missed .about"))
      == ["Emma Ngor 4,000 L · 10 m of hose Missed Tue, Mar 2"]
  }

  match remedy {
    :move | :cancel => {
      tab.click("Move or cancel Emma")
      tab.click(if remedy == :move { "Save" } else { "Cancel booking" })
    }
    :visit_that_day => record_visit(tab, "Emma", 500, not_empty, day: "2027-03-02")
    :later_visit => record_visit(tab, "Emma", 500, not_empty, day: "2027-04-01")
  }

  expect tab.count(css(".missed")) == 0
  tab.reload()
  expect tab.count(css(".missed")) == 0
}

test "the example has a few bookings" {
  tab = open_tab("/diary")
  expect plan(tab, "Mar 1")
    == "Gaïndé 1 of 4 trips, Ndèye Cissé, Babacar Kane, Ndank Ndank 1 of 4 trips, Mariama Gueye"
  expect plan(tab, "Mar 3") == "Gaïndé 0 of 4 trips, Ndank Ndank 1 of 4 trips, Lamine Camara"
}
