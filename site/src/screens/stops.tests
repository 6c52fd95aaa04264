// What a stop shows, in the Diary and in the driver's text.
import test_tabs { css }
import ../books { awa, big, binta, customer_in, demba, diary_book, fatou, tank_in }
import ../rules/samples { emptied, march }
import ../rules/tanks { Visit }
import ../steps { days_later, left_empty, not_empty, open_with, record_visit }
import ./diary_steps { days, plan, switch_truck, told, warnings_on_calls }

with test_tabs

test "each stop has all that the driver needs" {
  var saved = diary_book([awa, binta, demba])
  tank_in(edit saved, awa).label = "Yard"
  customer_in(edit saved, awa).contact.directions = "Behind the mosque"
  tab = open_with(saved, "/diary")
  expect tab.texts(css("h4, .about, .stop a.button")) == [
    "Load 1: 6,000 of 8,000 L",
    "Awa (Yard) Yoff · Behind the mosque 3,000 L · 10 m of hose",
    "77 000 00 10",
    "Binta Yoff 3,000 L · 10 m of hose",
    "77 000 00 20",
    "Load 1: 4,000 of 4,000 L",
    "Demba Pikine 4,000 L of the tank's 6,000 L · 10 m of hose",
    "77 000 00 40",
    "Load 2: 2,000 of 4,000 L",
    "Demba Pikine 2,000 L of the tank's 6,000 L · 10 m of hose",
    "77 000 00 40",
  ]
}

test "one truck's day is copied as plain text, with all that its stops show" {
  var saved = diary_book([awa, binta, demba], day: 1)
  tank_in(edit saved, awa).label = "Yard"
  customer_in(edit saved, awa).contact.directions = "Behind the mosque"
  customer_in(edit saved, binta).contact.phone = ""
  saved.save_visit(binta, emptied("2027-03-01", 2800), march(1))
  tab = open_with(saved, "/diary")
  tab.click("Copy for the driver of Big on Mar 1")
  expect tab.copied() == """
    Monday, March 1, 2027
    Big: 1 of 1 trip

    Load 1: 6,000 of 8,000 L

    Awa (Yard)
    77 000 00 10
    Yoff · Behind the mosque
    3,000 L · 10 m of hose

    Binta · Done
    No phone number
    Yoff
    3,000 L · 10 m of hose
    """

  tab.click("Copy for the driver of Small on Mar 1")
  expect (tab.copied() else "").ends_with("Pikine\n2,000 L of the tank's 6,000 L · 10 m of hose")
}

test "a job of several loads counts its trips, and is only done after the last" {
  set_time_limit(120s)
  tab = open_with(diary_book([fatou], day: 1), "/diary")
  for (liters, afterward, mark) in [
    (8000, not_empty, "1 of 3 trips made"),
    (4000, not_empty, "2 of 3 trips made"),
    (2000, each(left_empty, not_empty), "Done"),
  ] {
    record_visit(tab, "Fatou", liters, afterward, within: "[aria-label=Big]")
    expect plan(tab, "Mar 1")
      == "Big 1 of 1 trip, Fatou {mark}, Small 2 of 2 trips, Fatou {mark}, Fatou {mark}"
    expect told(tab, "Small", "Fatou") == ["Fatou · {mark}", "Fatou · {mark}"]
    expect not tab.is_visible("Move or cancel Fatou")
  }
}

test "a job of several loads is done at once if its first trip leaves the tank empty" {
  tab = open_with(diary_book([fatou], day: 1), "/diary")
  record_visit(tab, "Fatou", 8000, left_empty, within: "[aria-label=Big]")
  expect tab.texts(css(".title")) == ["Fatou Done", "Fatou Done", "Fatou Done"]
}

test "a job that's under way stays on a truck that stops working, and isn't missed the next day" {
  set_time_limit(120s)
  tab = open_with(diary_book([fatou], day: 1), "/diary")
  record_visit(tab, "Fatou", 8000, not_empty, within: "[aria-label=Big]")
  switch_truck(tab, "Small")
  stop = "Fatou 1 of 3 trips made"
  expect plan(tab, "Mar 1")
    == "Big 1 of 1 trip, {stop}, Small 2 of 2 trips · Not working, {stop}, {stop}"
  expect warnings_on_calls(tab).is_empty()
  tomorrow = days_later(tab, 1, "/diary")
  expect days(tomorrow) == ["Today · Tuesday, March 2, 2027"] and not tomorrow.is_visible("Missed")
}

// These take one, two and three loads, and the last has no room.
table Bulk  | liters: Int {
  one_load  | 3000
  two_loads | 12_000
  three     | 14_000
  too_much  | 17_000
}

data Trip { is_today: Bool = true, is_own_truck: Bool, is_left_empty: Bool = false }
type Trips = List<Trip> where it.size <= 4

test "whatever visits are recorded, no stop says Done while its tank waits for a trip" (
  bulk: Bulk,
  trips: Trips,
) {
  set_time_limit(180s)
  var saved = diary_book([fatou], day: 1)
  tank_in(edit saved, fatou).size = bulk.liters
  for trip in trips {
    day = if trip.is_today { "2027-03-01" } else { "2027-02-28" }
    truck = if trip.is_own_truck { some(big) } else { none }
    visit = Visit { ..emptied(day, 1000), truck, is_left_empty: trip.is_left_empty }
    saved.save_visit(fatou, visit, march(1)) catch refusal {
      expect refusal == :faulty(:already_emptied)
    }
  }

  tab = open_with(saved, "/diary")
  stops = tab.count(css(".sheet .stop"))
  made = tank_in(saved, fatou).visits.filter(it => it.day == march(1))
  var expected: List<Text> = ["Fatou"]
  if not made.is_empty() {
    is_waiting = made.size < stops and made.all(it => not it.is_left_empty)
    expected.push(if is_waiting { "{made.size} of {stops} trips made" } else { "Done" })
  }

  expect tab.texts(css(".title")) == List.filled(max(stops, 1), expected.join(" "))
  if stops > 0 {
    expect told(tab, "Small", "Fatou").all(it => it == expected.join(" · "))
  }
}
