import test_tabs { BrowserTab, css, open_tab, role, wait }
import ../books {
  awa, big, binta, cheikh, customer_in, demba, diary_book, emma, fatou, page_of, small, tank_in,
  truck_in,
}
import ../rules/samples { emptied, march }
import ../rules/tanks { Call, Visit }
import ../steps {
  days_later, left_empty, not_empty, open_with, record_visit, restored_on_a_phone, save_day, told,
}

with test_tabs

// Each truck with its trips, and then its stops.
fn plan(tab: BrowserTab, day: Str) -> Text {
  tab.texts(css("[aria-label='{day}'] h3, [aria-label='{day}'] .title")).join(", ")
}

fn days(tab: BrowserTab) -> List<Text> { tab.texts(css(".day h2")) }

const first_plan = "Big 1 of 1 trip, Awa, Binta, Small 2 of 2 trips, Demba, Demba"

test "the Diary has today, and each later day that has bookings" {
  var saved = diary_book([awa], day: 9)
  saved.save_booking(emma, march(4), march(1))
  saved.set_call(binta, Call { day: march(1), answer: :needs_a_day })
  tab = open_with(saved, "/diary")
  expect days(tab)
    == ["Today · Monday, March 1, 2027", "Thursday, March 4, 2027", "Tuesday, March 9, 2027"]
  expect tab.has_text(css(".empty"), "Nothing is booked for today.")
  expect plan(tab, "Mar 9") == "Big 0 of 1 trip, Small 1 of 2 trips, Awa"
}

test "each stop has all that the driver needs" {
  var saved = diary_book([awa, binta, demba])
  tank_in(edit saved, awa).label = "Yard"
  customer_in(edit saved, awa).contact.directions = "Behind the mosque"
  tab = open_with(saved, "/diary")
  expect tab.texts(css("h4, .about, .stop a.button")) == [
    "Load 1: 6,000 of 8,000 L",
    "Awa (Yard) Yoff · Behind the mosque 3,000 L · 10 m of hose",
    "77 000 00 10",
    "Binta Yoff 3,000 L · 10 m of hose",
    "77 000 00 20",
    "Load 1: 4,000 of 4,000 L",
    "Demba Pikine 4,000 L of the tank's 6,000 L · 10 m of hose",
    "77 000 00 40",
    "Load 2: 2,000 of 4,000 L",
    "Demba Pikine 2,000 L of the tank's 6,000 L · 10 m of hose",
    "77 000 00 40",
  ]
}

test "a job with no room is listed and warned of, until another is canceled" {
  tab = open_with(diary_book([awa, binta, demba, cheikh]), "/")
  expect tab.texts(role(:alert)) == ["No room on Thu, Mar 4 for Cheikh. See the Diary"]
  tab.click("See the Diary")
  expect plan(tab, "Mar 4") == "No room, Cheikh, {first_plan}"
  expect tab.texts(css(".reason")) == ["The working trucks that reach it have too few trips left."]
  tab.click("Move or cancel Binta")
  tab.click("Cancel booking")
  expect plan(tab, "Mar 4") == "Big 1 of 1 trip, Demba, Small 2 of 2 trips, Awa, Cheikh"
  tab.click("Calls")
  expect tab.count(role(:alert)) == 0
  tab.click("Diary")
  tab.click("Undo")
  expect plan(tab, "Mar 4") == "No room, Cheikh, {first_plan}"
}

test "a trip that a booking frees goes to the job that was waiting, and not to a later one" {
  set_time_limit(120s)
  day = each(2, 1)
  var saved = diary_book()
  truck_in(edit saved, small).trips = 1
  tab = open_with(saved, "/diary")
  for (name, tank, is_warned) in [
    ("Awa", awa, false),
    ("Cheikh", cheikh, true),
    ("Binta", binta, false),
  ] {
    expect book_on(tab, name, tank, day) == is_warned
  }

  full = "Big 1 of 1 trip, Awa, Binta, Small 1 of 1 trip, Cheikh"
  expect plan(tab, "Mar {day}") == full
  expect book_on(tab, "Emma", emma, day)
  expect plan(tab, "Mar {day}") == "No room, Emma, {full}"
}

test "a job that waited for a trip is listed in the order of booking, in the load that it joins" {
  var saved = diary_book([awa, cheikh, demba, binta], day: 1)
  truck_in(edit saved, big).trips = 2
  truck_in(edit saved, small).trips = 1
  tank_in(edit saved, demba).size = 1000
  tab = open_with(saved, "/diary")
  expect plan(tab, "Mar 1") == "Big 1 of 2 trips, Awa, Binta, Small 1 of 1 trip, Cheikh, Demba"
  tab.click("Copy for the driver of Small on Mar 1")
  expect (tab.copied() else "").lines().filter(it => it is "Cheikh" | "Demba").join(", ")
    == "Cheikh, Demba"
}

test "the plan follows a truck that another tab takes off the road, and a booking that's moved" {
  tab = open_with(diary_book([awa, binta, demba]), "/diary")
  yard = open_tab("/trucks")
  yard.click("Working: Big")
  wait(1s)
  expect plan(tab, "Mar 4")
    == "No room, Demba, Big 0 of 1 trip · Not working, Small 2 of 2 trips, Awa, Binta"
  yard.click("Working: Big")
  wait(1s)
  expect plan(tab, "Mar 4") == first_plan
  for day in ["2027-03-05", "2027-03-04"] {
    tab.click("Move or cancel Awa")
    save_day(tab, day)
    tab.reload()
  }

  expect plan(tab, "Mar 4") == "Big 1 of 1 trip, Demba, Small 2 of 2 trips, Binta, Awa"
}

test "a visit from a stop has its truck chosen, and marks the job done until it's removed" {
  set_time_limit(120s)
  tab = open_with(diary_book([awa, binta, demba], day: 1), "/diary")
  tab.click(css("[aria-label=Small] ul:last-child button", text: "Record visit"))
  expect tab.value("Truck") == "{small}"
  tab.click("Cancel")

  record_visit(tab, "Awa", 2800, left_empty, day: "2027-03-01")
  record_visit(tab, "Binta", 1000, not_empty, day: "2027-03-01")
  tab.reload()
  done = "Big 1 of 1 trip, Awa Done, Binta Done, Small 2 of 2 trips, Demba, Demba"
  expect plan(tab, "Mar 1") == done
  tab.visit(page_of(cheikh))
  tab.click("Book Cheikh")
  tab.type("Day", "2027-03-01")
  expect tab.has_text(role(:alert), "There's no room that day.")

  tab.visit(page_of(binta))
  expect tab.has_text(css(".level"), "About 2,000 L today.")
  tab.click("Book Binta")
  save_day(tab, "2027-03-02")
  tab.visit("/diary")
  expect plan(tab, "Mar 1") == done
  expect plan(tab, "Mar 2") == "Big 0 of 1 trip, Small 1 of 2 trips, Binta"

  tab.visit(page_of(awa))
  tab.click("Change the visit of Mar 1, 2027")
  tab.click("Remove visit")
  expect tab.texts(css(".booking")) == ["Booked for Mon, Mar 1"]
  tab.visit("/diary")
  expect plan(tab, "Mar 1") == done.replace("Awa Done", "Awa")
}

// Records today's visit from the job's last stop, by the truck that the Diary has for it.
fn do_job(tab: BrowserTab, name: Str) {
  record_visit(tab, name, 2800, left_empty, within: "ul:last-child")
}

// Returns whether the form warned that there's no room.
fn book_on(tab: BrowserTab, name: Str, tank: Int, day: Int) -> Bool {
  tab.visit(page_of(tank))
  tab.click("Book {name}")
  tab.type("Day", "{march(day)}")
  is_warned = tab.texts(role(:alert)).any(it => it.starts_with("There's no room that day."))
  tab.click("Save")
  tab.click("Diary")
  is_warned
}

fn book_today(tab: BrowserTab, name: Str, tank: Int) -> Bool { book_on(tab, name, tank, 1) }

fn cancel(tab: BrowserTab, name: Str) {
  tab.click("Move or cancel {name}")
  tab.click("Cancel booking")
}

fn switch_truck(tab: BrowserTab, name: Str) {
  tab.click("Trucks")
  tab.click("Working: {name}")
  tab.click("Diary")
}

fn warnings_on_calls(tab: BrowserTab) -> List<Text> {
  tab.click("Calls")
  tab.texts(role(:alert))
}

test "a new booking doesn't join a load that's done, or move it to another truck" {
  set_time_limit(120s)
  tab = open_with(diary_book([awa], day: 1), "/diary")
  do_job(tab, "Awa")
  expect not book_today(tab, "Binta", binta)
  expect plan(tab, "Mar 1") == "Big 0 of 1 trip, Small 2 of 2 trips, Awa Done, Binta"
  tab.click("Copy for the driver of Small on Mar 1")
  expect (tab.copied() else "").lines().filter(it => not it.is_empty()) == [
    "Monday, March 1, 2027",
    "Small: 2 of 2 trips",
    "Load 1: 3,000 of 4,000 L",
    "Awa · Done",
    "77 000 00 10",
    "Yoff",
    "3,000 L · 10 m of hose",
    "Load 2: 3,000 of 4,000 L",
    "Binta",
    "77 000 00 20",
    "Yoff",
    "3,000 L · 10 m of hose",
  ]

  expect not book_today(tab, "Demba", demba)
  expect book_today(tab, "Cheikh", cheikh)
  full = "No room, Cheikh, Big 1 of 1 trip, Demba, Small 2 of 2 trips, Awa Done, Binta"
  expect plan(tab, "Mar 1") == full
  tab.reload()
  expect plan(tab, "Mar 1") == full

  phone = restored_on_a_phone(tab)
  phone.click("Diary")
  expect plan(phone, "Mar 1") == full
}

test "a truck that breaks down keeps the load that it has done" {
  set_time_limit(120s)
  tab = open_with(diary_book([awa, binta, demba], day: 1), "/diary")
  for name in ["Awa", "Binta"] { do_job(tab, name) }
  switch_truck(tab, "Big")
  expect plan(tab, "Mar 1")
    == "Big 1 of 1 trip · Not working, Awa Done, Binta Done, Small 2 of 2 trips, Demba, Demba"
  expect tab.texts(css("h4"))
    == ["Load 1: 6,000 of 8,000 L", "Load 1: 4,000 of 4,000 L", "Load 2: 2,000 of 4,000 L"]
  expect warnings_on_calls(tab).is_empty()
}

test "a cancellation doesn't give back the trips that were made" {
  set_time_limit(120s)
  tab = open_with(diary_book([awa, binta, demba], day: 1), "/diary")
  do_job(tab, "Demba")
  cancel(tab, "Binta")
  after = "Big 1 of 1 trip, Awa, Small 2 of 2 trips, Demba Done, Demba Done"
  expect plan(tab, "Mar 1") == after
  expect book_today(tab, "Cheikh", cheikh)
  expect plan(tab, "Mar 1") == "No room, Cheikh, {after}"
  expect warnings_on_calls(tab) == ["No room on Mon, Mar 1 for Cheikh. See the Diary"]
}

test "a waiting stop leaves a started load if its truck stops, or if it's moved" {
  set_time_limit(120s)
  tab = open_with(diary_book([awa, binta], day: 1), "/diary")
  do_job(tab, "Awa")
  together = "Big 1 of 1 trip, Awa Done, Binta, Small 0 of 2 trips"
  expect plan(tab, "Mar 1") == together
  switch_truck(tab, "Big")
  expect plan(tab, "Mar 1") == "Big 1 of 1 trip · Not working, Awa Done, Small 1 of 2 trips, Binta"
  expect tab.texts(css("h4")) == ["Load 1: 3,000 of 8,000 L", "Load 1: 3,000 of 4,000 L"]
  tab.click("Undo")
  expect plan(tab, "Mar 1") == together
  for day in ["2027-03-02", "2027-03-01"] {
    tab.reload()
    tab.click("Move or cancel Binta")
    save_day(tab, day)
  }

  expect plan(tab, "Mar 1") == "Big 1 of 1 trip, Awa Done, Small 1 of 2 trips, Binta"
}

test "a load is no longer started once its visit is removed" {
  set_time_limit(120s)
  tab = open_with(diary_book([awa], day: 1), "/diary")
  do_job(tab, "Awa")
  _ = book_today(tab, "Binta", binta)
  tab.click("Awa")
  tab.click("Change the visit of Mar 1, 2027")
  tab.click("Remove visit")
  tab.click("Diary")
  expect plan(tab, "Mar 1") == "Big 1 of 1 trip, Awa, Binta, Small 0 of 2 trips"
  expect tab.texts(css("h4")) == ["Load 1: 6,000 of 8,000 L"]
}

test "recording a visit changes no load, and the form's warning goes by the loads as they are" {
  set_time_limit(120s)
  var saved = diary_book([awa, emma, binta], day: 1)
  truck_in(edit saved, big).trips = 2
  truck_in(edit saved, small).trips = 1
  tab = open_with(saved, "/diary")
  expect plan(tab, "Mar 1") == "Big 2 of 2 trips, Awa, Binta, Emma, Small 0 of 1 trip"
  record_visit(tab, "Awa", 2800, left_empty)
  expect plan(tab, "Mar 1") == "Big 2 of 2 trips, Awa Done, Binta, Emma, Small 0 of 1 trip"
  expect not book_today(tab, "Cheikh", cheikh)
  expect plan(tab, "Mar 1") == "Big 2 of 2 trips, Awa Done, Binta, Emma, Small 1 of 1 trip, Cheikh"
}

test "a job that's done under No room stays there, and takes no trip" {
  set_time_limit(120s)
  tab = open_with(diary_book([awa, binta, demba, cheikh], day: 1), "/diary")
  record_visit(tab, "Cheikh", 2800, left_empty, truck: "Someone else's")
  cancel(tab, "Binta")
  cancel(tab, "Demba")
  expect plan(tab, "Mar 1") == "No room, Cheikh Done, Big 0 of 1 trip, Small 1 of 2 trips, Awa"
  expect tab.texts(css(".reason")) == ["It takes none of the trucks' trips."]
  expect warnings_on_calls(tab).is_empty()
}

test "a started load stays put whichever truck the visit names, and later days don't mind it" {
  set_time_limit(120s)
  tab = open_with(diary_book([awa], day: 1), "/diary")
  record_visit(tab, "Awa", 2800, left_empty, truck: "Big")
  for (name, tank) in [("Awa", awa), ("Binta", binta)] {
    tab.visit(page_of(tank))
    tab.click("Book {name}")
    save_day(tab, "2027-03-04")
  }

  tab.click("Diary")
  expect plan(tab, "Mar 1") == "Big 0 of 1 trip, Small 1 of 2 trips, Awa Done"
  expect plan(tab, "Mar 4") == "Big 1 of 1 trip, Awa, Binta, Small 0 of 2 trips"
}

test "a job with no room that's done anyway is no longer warned of" {
  tab = open_with(diary_book([awa, binta, demba, cheikh], day: 1), "/diary")
  record_visit(tab, "Cheikh", 3000, left_empty, day: "2027-03-01")
  tab.reload()
  expect plan(tab, "Mar 1") == "No room, Cheikh Done, {first_plan}"
  tab.click("Calls")
  expect tab.count(role(:alert)) == 0
}

test "an early visit ends a booking only if it left the tank empty since that was made" {
  var tab = open_with(diary_book([emma], day: 20), "/diary")
  record_visit(tab, "Emma", 4000, left_empty, day: "2027-02-20")
  tab = days_later(tab, 9, "/diary")
  record_visit(tab, "Emma", 500, not_empty, day: "2027-03-10")
  tab.reload()
  expect days(tab) == ["Today · Wednesday, March 10, 2027", "Saturday, March 20, 2027"]
  record_visit(tab, "Emma", 500, left_empty, day: "2027-03-10")
  tab.reload()
  expect days(tab) == ["Today · Wednesday, March 10, 2027"]
}

type Remedy = move | cancel | visit_that_day | later_visit

test "a booking stays missed until it's moved, canceled or visited" {
  remedy = each(Remedy.move, :cancel, :visit_that_day, :later_visit)
  var tab = open_with(diary_book([emma], day: 2), "/diary")
  for count in [2, 43] {
    tab = days_later(tab, count, "/diary")
    expect tab.texts(css(".missed .about"))
      == ["Emma Ngor 4,000 L · 10 m of hose Missed Tue, Mar 2"]
  }

  match remedy {
    :move | :cancel => {
      tab.click("Move or cancel Emma")
      tab.click(if remedy == :move { "Save" } else { "Cancel booking" })
    }
    :visit_that_day => record_visit(tab, "Emma", 500, not_empty, day: "2027-03-02")
    :later_visit => record_visit(tab, "Emma", 500, not_empty, day: "2027-04-01")
  }

  expect tab.count(css(".missed")) == 0
  tab.reload()
  expect tab.count(css(".missed")) == 0
}

test "one truck's day is copied as plain text, with all that its stops show" {
  var saved = diary_book([awa, binta, demba], day: 1)
  tank_in(edit saved, awa).label = "Yard"
  customer_in(edit saved, awa).contact.directions = "Behind the mosque"
  customer_in(edit saved, binta).contact.phone = ""
  saved.save_visit(binta, emptied("2027-03-01", 2800), march(1))
  tab = open_with(saved, "/diary")
  tab.click("Copy for the driver of Big on Mar 1")
  expect tab.copied() == """
    Monday, March 1, 2027
    Big: 1 of 1 trip

    Load 1: 6,000 of 8,000 L

    Awa (Yard)
    77 000 00 10
    Yoff · Behind the mosque
    3,000 L · 10 m of hose

    Binta · Done
    No phone number
    Yoff
    3,000 L · 10 m of hose
    """

  tab.click("Copy for the driver of Small on Mar 1")
  expect (tab.copied() else "").ends_with("Pikine\n2,000 L of the tank's 6,000 L · 10 m of hose")
}

test "a job of several loads counts its trips, and is only done after the last" {
  set_time_limit(120s)
  tab = open_with(diary_book([fatou], day: 1), "/diary")
  for (liters, afterward, mark) in [
    (8000, not_empty, "1 of 3 trips made"),
    (4000, not_empty, "2 of 3 trips made"),
    (2000, each(left_empty, not_empty), "Done"),
  ] {
    record_visit(tab, "Fatou", liters, afterward, within: "[aria-label=Big]")
    expect plan(tab, "Mar 1")
      == "Big 1 of 1 trip, Fatou {mark}, Small 2 of 2 trips, Fatou {mark}, Fatou {mark}"
    expect told(tab, "Small", "Fatou") == ["Fatou · {mark}", "Fatou · {mark}"]
    expect not tab.is_visible("Move or cancel Fatou")
  }
}

test "a job of several loads is done at once if its first trip leaves the tank empty" {
  tab = open_with(diary_book([fatou], day: 1), "/diary")
  record_visit(tab, "Fatou", 8000, left_empty, within: "[aria-label=Big]")
  expect tab.texts(css(".title")) == ["Fatou Done", "Fatou Done", "Fatou Done"]
}

test "a job that's under way stays on a truck that stops working, and isn't missed the next day" {
  set_time_limit(120s)
  tab = open_with(diary_book([fatou], day: 1), "/diary")
  record_visit(tab, "Fatou", 8000, not_empty, within: "[aria-label=Big]")
  switch_truck(tab, "Small")
  stop = "Fatou 1 of 3 trips made"
  expect plan(tab, "Mar 1")
    == "Big 1 of 1 trip, {stop}, Small 2 of 2 trips · Not working, {stop}, {stop}"
  expect warnings_on_calls(tab).is_empty()
  tomorrow = days_later(tab, 1, "/diary")
  expect days(tomorrow) == ["Today · Tuesday, March 2, 2027"] and not tomorrow.is_visible("Missed")
}

// These take one, two and three loads, and the last has no room.
table Bulk  | liters: Int {
  one_load  | 3000
  two_loads | 12_000
  three     | 14_000
  too_much  | 17_000
}

data Trip { is_today: Bool = true, is_own_truck: Bool, is_left_empty: Bool = false }
type Trips = List<Trip> where it.size <= 4

test "whatever visits are recorded, no stop says Done while its tank waits for a trip" (
  bulk: Bulk,
  trips: Trips,
) {
  set_time_limit(180s)
  var saved = diary_book([fatou], day: 1)
  tank_in(edit saved, fatou).size = bulk.liters
  for trip in trips {
    day = if trip.is_today { "2027-03-01" } else { "2027-02-28" }
    truck = if trip.is_own_truck { some(big) } else { none }
    visit = Visit { ..emptied(day, 1000), truck, is_left_empty: trip.is_left_empty }
    saved.save_visit(fatou, visit, march(1)) catch refusal {
      expect refusal == :faulty(:already_emptied)
    }
  }

  tab = open_with(saved, "/diary")
  stops = tab.count(css(".sheet .stop"))
  made = tank_in(saved, fatou).visits.filter(it => it.day == march(1))
  var expected: List<Text> = ["Fatou"]
  if not made.is_empty() {
    is_waiting = made.size < stops and made.all(it => not it.is_left_empty)
    expected.push(if is_waiting { "{made.size} of {stops} trips made" } else { "Done" })
  }

  expect tab.texts(css(".title")) == List.filled(max(stops, 1), expected.join(" "))
  if stops > 0 {
    expect told(tab, "Small", "Fatou").all(it => it == expected.join(" · "))
  }
}

test "the example has a few bookings" {
  tab = open_tab("/diary")
  expect plan(tab, "Mar 1")
    == "Gaïndé 1 of 4 trips, Ndèye Cissé, Babacar Kane, Ndank Ndank 1 of 4 trips, Mariama Gueye"
  expect plan(tab, "Mar 3") == "Gaïndé 0 of 4 trips, Ndank Ndank 1 of 4 trips, Lamine Camara"
}
