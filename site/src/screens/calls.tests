import test_tabs { BrowserTab, css, open_tab, role, wait }
import ../books {
  awa, binta, cheikh, demba, diary_book, emma, small, small_book, tank_in, truck_in,
}
import ../rules/samples { emptied_by_another, march }
import ../rules/tanks { Call, Visit }
import ../steps { days_later, not_empty, open_file, open_with, record_visit, save_day, totals }

with test_tabs

fn listed(tab: BrowserTab) -> List<Text> { tab.texts(css(".round .name")) }

test "the most urgent household is next, with links to ring it and to write to it" {
  tab = open_with(small_book(), "/")
  expect tab.texts(css(".next .who"))
    == ["Call next · Pikine Cheikh Likely full since Feb 20 Similar households"]
  expect tab.attribute(css(".next a.primary"), "href") == "tel:770000030"
  expect (tab.attribute("Text a reminder", "href") else "").starts_with("sms:770000030")
}

test "calls are grouped by neighborhood, and each says what its estimate rests on" {
  tab = open_with(small_book(), "/")
  expect tab.texts(css(".round h2")) == ["Pikine 1 tank, 1 load", "Yoff 2 tanks, 1 load"]
  expect tab.texts(css(".round .gauge")) == ["100%", "88%", "84%"]
  expect tab.texts(css(".round .about")) == [
    "Cheikh Likely full since Feb 20 Similar households 2,500 L · 40 m of hose · Load 1",
    "Binta Full in 7 days Similar households 3,000 L · 10 m of hose · Load 1",
    "Awa Full in 11 days Own history 3,500 L · 10 m of hose · Load 1",
  ]
  expect tab.texts(css(".aside .name")) == ["Emma"]
  expect totals(tab) == ["3", "0", "2", "9,000 L"]
}

test "each load names its truck and tanks, and is drawn to scale" {
  tab = open_with(small_book(), "/")
  expect tab.texts(css(".load")) == [
    "Load 1 Small Cheikh 2,500 L 2,500 of 4,000 L · 40 of 40 m of hose",
    "Load 1 Big Binta 3,000 L Awa 3,500 L 6,500 of 8,000 L · 10 of 20 m of hose",
  ]

  // The barrel is 180 wide and begins at 6.
  awas_band = css("[aria-label=Yoff] rect.band-1")
  expect tab.attribute(awas_band, "x") == "73.5" and tab.attribute(awas_band, "width") == "78.75"
}

test "looking further ahead brings in more tanks" {
  tab = open_with(small_book(), "/")
  tab.click("30 days")
  expect listed(tab) == ["Cheikh", "Demba", "Binta", "Awa"]
  expect totals(tab) == ["4", "0", "3", "15,000 L"]
  tab.click("7 days")
  expect listed(tab) == ["Cheikh", "Binta"]
}

test "a tank that no hose reaches is still to be called, but is in no load" {
  var saved = small_book()
  tank_in(edit saved, cheikh).hose = 41
  tab = open_with(saved, "/")
  expect listed(tab)[0] == "Cheikh"
    and tab.count(css("strong", text: "No working truck reaches it")) == 2
  expect totals(tab) == ["3", "0", "1", "6,500 L"]
}

test "a tank that's larger than the truck is split over loads" {
  var saved = small_book()
  truck_in(edit saved, small).capacity = 1500
  tab = open_with(saved, "/")
  expect tab.texts(css("[aria-label=Pikine] .load li"))
    == ["Cheikh, in part 1,500 L", "Cheikh, in part 1,000 L"]
  expect tab.texts(css("[aria-label=Pikine] .about small"))
    == ["2,500 L · 40 m of hose · Loads 1 and 2"]
}

test "a page that's left open moves on with the days" {
  tab = open_with(small_book(), "/")
  wait(48h)
  expect listed(tab) == ["Cheikh", "Demba", "Binta", "Awa"]
  expect tab.is_visible("Wednesday, March 3, 2027 · dry season")
}

test "with nobody due, the list says so" {
  var saved = small_book()
  saved.customers.truncate(1)
  tab = open_with(saved, "/")
  tab.click("7 days")
  expect tab.is_visible(role(:heading, "Nobody to call"))
}

test "a load needs the hose of its farthest tank" {
  var saved = small_book()
  tank_in(edit saved, awa).hose = 18
  expect open_with(saved, "/").texts(css("[aria-label=Yoff] .fit"))
    == ["6,500 of 8,000 L · 18 of 20 m of hose"]
}

test "a tank turns amber in its last week, and red on the day that it's full" {
  // These two are full today and tomorrow, Binta in 7 days and Awa in 11.
  var saved = small_book()
  tank_in(edit saved, cheikh).size = 2950
  tank_in(edit saved, demba).size = 4800
  tab = open_with(saved, "/")
  expect tab.texts(css(".round strong.full")) == ["Full today"]
  expect tab.texts(css(".round strong.soon")) == ["Full tomorrow", "Full in 7 days"]
  expect tab.texts(css(".round .gauge.calm")) == ["84%"]
}

test "in the rains the page says so, and counts at the wet rate" {
  // Awa's tank is emptied on July 1, and takes 35 days at 100 liters.
  var saved = small_book()
  saved.customers.truncate(1)
  tank_in(edit saved, awa).visits.push(Visit { ..emptied_by_another("2027-07-01"), id: 99 })

  tab = days_later(open_with(saved, "/"), 122, "/")
  expect tab.is_visible("Thursday, July 1, 2027 · wet season")
  tab.click("Customers")
  expect tab.is_visible("Full around Aug 5")
}

test "booked tanks show their day, and are in no suggested load" {
  tab = open_with(diary_book([awa, binta]), "/")
  expect tab.texts(css("[aria-label=Yoff] .about")) == [
    "Awa Full in 5 days Rule of thumb Booked for Thu, Mar 4 3,000 L · 10 m of hose · In the Diary",
    "Binta Full in 10 days Rule of thumb Booked for Thu, Mar 4 3,000 L · 10 m of hose · In the Diary",
  ]
  expect tab.count(css("[aria-label=Yoff] .load")) == 0
  expect totals(tab) == ["1", "2", "1", "3,000 L"]
}

fn next(tab: BrowserTab) -> List<Text> { tab.texts(css(".who h2, .who .booking")) }

test "a missed booking is called first, day after day, until it's moved" {
  missed: List<Text> = ["Emma", "Missed Tue, Mar 2"]
  var tab = days_later(open_with(diary_book([emma], day: 2), "/"), 1, "/")
  expect next(tab) == ["Cheikh"]
  tab = days_later(tab, 1, "/")
  expect next(tab) == missed and tab.texts(css("[aria-label=Ngor] .load li")) == ["Emma 4,000 L"]
  tab.click(css(".next button", text: "No answer"))
  expect next(tab) == ["Cheikh"] and tab.texts(css(".round .booking")) == ["Missed Tue, Mar 2"]
  for days in [1, 42] {
    tab = days_later(tab, days, "/")
    expect next(tab) == missed
  }

  tab.click(css(".next button", text: "Booked"))
  tab.click("Save")
  expect next(tab) == ["Cheikh"] and tab.texts(css(".round .booking")) == ["Booked for Fri, Apr 16"]
}

test "a missed booking counts as one to call, though its menu still says Booked" {
  tab = days_later(open_with(diary_book([emma], day: 1), "/"), 1, "/")
  expect next(tab) == ["Emma", "Missed Mon, Mar 1"]
  expect tab.texts(css("[aria-label=Ngor] .booking, [aria-label=Ngor] .answer"))
    == ["Missed Mon, Mar 1", "Booked"]
  expect totals(tab) == ["4", "0", "3", "13,000 L"]
}

test "Not yet outlasts a visit that's dated before the call, but not one from that day" {
  tab = open_with(diary_book(), "/")
  tab.click("Answer from Cheikh: Not called")
  tab.click(role(:menuitemradio, "Not yet"))
  record_visit(tab, "Cheikh", 500, not_empty, day: "2027-02-20")
  expect tab.texts(css("[aria-label='Not yet'] .name")) == ["Cheikh"]
  expect listed(tab) == ["Awa", "Binta"]
  record_visit(tab, "Cheikh", 100, not_empty)
  expect tab.count(css("[aria-label='Not yet']")) == 0
  expect tab.texts(
    css(".round[aria-label=Pikine] .name, .round[aria-label=Pikine] .when-full strong")
  ) == ["Cheikh", "Full in 4 days"]
}

test "an older book's Booked counts as booked and isn't called next, but is in no day's plan" {
  var saved = diary_book()
  saved.set_call(cheikh, Call { day: march(1), answer: :needs_a_day })
  tab = open_with(saved, "/")
  expect tab.texts(css("[aria-label=Pikine] .booking, [aria-label=Pikine] .answer"))
    == ["Needs a day", "Booked"]
  expect next(tab) == ["Awa"] and totals(tab) == ["2", "1", "2", "9,000 L"]
  tab.click("Diary")
  expect tab.has_text(css(".empty"), "Nothing is booked for today.")
  expect tab.count(css(".day")) == 1 and tab.count(css(".stop")) == 0
}

// This is how a book was written before bookings had days, and trucks had trips.
const older_book = `{"customers":[{"id":2,"contact":{"name":"Awa","phone":"","neighborhood":"Yoff",`
  + `"directions":""},"tanks":[{"id":3,"label":"","kind":"septic","size":3000,"people":10,"hose":10,`
  + `"visits":[],"last_call":{"day":"2027-02-26","answer":"booked"}}]}],"trucks":[{"id":1,`
  + `"name":"Big","capacity":8000,"hose":20,"is_working":true}],"last_id":3,"is_example":false}`

test "an older book's Booked needs a day, and lapses after a week unless it gets one" {
  var tab = open_tab("/backup")
  if each(true, false) {
    tab.store(:unsent, "book", older_book)
  } else {
    open_file(tab, `{"made_on":"2027-02-27","book":` + older_book + `}`)
    tab.click("Replace")
  }

  tab.visit("/trucks")
  expect tab.texts(css(".truck dd")) == ["8,000 L", "20 m", "4", "1 of 1"]
  tab = days_later(tab, 3, "/")
  expect tab.texts(css(".round .booking, .load li")) == ["Needs a day", "Awa 3,000 L"]
  var expected = List<Text>()
  if each(true, false) {
    tab.click(css(".round .answer"))
    tab.click(role(:menuitemradio, "Booked"))
    save_day(tab, "2027-03-08")
    expected = ["Booked for Mon, Mar 8"]
  }

  expect days_later(tab, 1, "/").texts(css(".round .booking, .load li")) == expected
}
