import test_tabs { BrowserTab, css, role }
import ../books {
  awa, binta, cheikh, customer, demba, diary_book, emma, fatou, page_of, small_book, tank_in,
}
import ../rules/book { Book }
import ../rules/samples {
  date, days_after, emptied, emptied_by_another, partly_emptied, partly_emptied_by_another,
  seasoned_visits,
}
import ../rules/tanks { Visit }
import ../steps { left_empty, not_empty, open_with, record_visit }

with test_tabs

test "a measured tank shows its rates, its visits, and that they're its own" {
  tab = open_with(small_book(), "/")
  tab.click(css(".name", text: "Awa"))
  expect tab.texts(css(".tank hgroup")) == ["Septic tank 3,500 L · 10 people · 10 m of hose"]
  expect tab.texts(css(".rates div")) == ["Dry season 50 L a day", "Wet season 100 L a day"]
  expect tab.is_visible("About 2,950 L today. It was left empty on Jan 1.")
  expect tab.texts(css(".reasons"))
    == ["These rates rest on this tank's own history alone: 3 fills, measured from empty to empty."]
  expect tab.count(css("tbody tr")) == 4
}

test "a partly emptied tank says what was left, and whose rates it borrows" {
  tab = open_with(small_book(), page_of(binta))
  expect tab.is_visible(
    "About 2,650 L today. It was only partly emptied on Feb 11, which left about 1,750 L. "
      + "It's taken to have been full when that job began."
  )
  expect tab.has_text(css(".reasons"), "so its rates come from similar households: Awa.")
  expect tab.texts(css("tbody tr"))
    == ["Feb 11, 2027 Big 1,250 L Not empty", "Jan 1, 2027 Big 3,000 L Left empty"]
}

test "a partial emptying with blank liters isn't said to have found the tank full" {
  var saved = small_book()
  blank = partly_emptied_by_another("2027-02-20")
  saved.save_visit(awa, blank, date("2027-03-01"))
  expect open_with(saved, page_of(awa)).is_visible(
    "About 2,950 L today. It was only partly emptied on Feb 20, which left about 2,500 L. "
      + "The liters removed aren't known, so nothing was taken off."
  )
}

test "a thin history and a rule of thumb are each owned up to" {
  var saved = small_book()
  saved.save_visit(cheikh, emptied("2027-02-20", 2000), date("2027-03-01"))
  tab = open_with(saved, page_of(cheikh))
  expect tab.is_visible("Partly own history")
  expect tab.has_text(css(".reasons"), "thin, with 1 fill measured")

  // It measured 40 liters a day, and Awa's 50 have half the say.
  expect tab.texts(css(".rates b")) == ["45 L", "90 L"]

  tab.visit(page_of(demba))
  expect tab.has_text(css(".reasons"), "its rates come from a rule of thumb")
  expect tab.texts(css(".rates b")) == ["80 L", "120 L"]
}

// The page of the only customer in the book, whose 4,000-liter tank was full on each of these days.
fn open_emptied_on(days: [Str]) -> BrowserTab {
  home = customer(awa, "Awa", "Yoff", 4000, 10, days.map(day => emptied(day, 4000)))
  open_with(Book { customers: [home], last_id: 100 }, page_of(awa))
}

test "a fill that's left out is named, and isn't counted" {
  tab = open_emptied_on(["2023-11-01", "2024-02-09", "2024-05-19", "2027-02-01"])
  expect tab.texts(css(".when-full")) == ["Full around May 12 Partly own history"]
  expect tab.texts(css(".rates b")) == ["40 L", "60 L"]
  [story, left_out] = tab.texts(css(".reasons")) else panic("there's one of each")
  expect story.contains("thin, with 2 fills measured")
  expect left_out
    == "The fill from May 19, 2024 to Feb 1, 2027 was left out, because an emptying "
      + "may have been missed. If you can find out when, record that visit."
}

test "if the fills can't tell the seasons apart, the page says that the difference is assumed" {
  tab = open_emptied_on(["2024-01-01", "2025-01-01", "2026-01-01", "2027-01-01"])
  expect tab.is_visible("Own history") and tab.texts(css(".rates b")) == ["10 L", "15 L"]
  expect tab.texts(css(".reasons")) == [
    "This tank has 3 fills of its own, measured from empty to empty. Each had about the same "
      + "share of wet days, so the difference between the seasons is assumed.",
  ]
}

test "fills in different seasons measure the difference, so nothing is said to be assumed" {
  tab = open_emptied_on(["2026-03-23", "2026-07-01", "2026-08-20", "2026-10-09"])
  expect tab.is_visible("Own history") and tab.texts(css(".rates b")) == ["40 L", "80 L"]
  expect tab.texts(css(".reasons"))
    == ["These rates rest on this tank's own history alone: 3 fills, measured from empty to empty."]
}

test "a surprisingly large partial emptying raises the rates, and the page says why" {
  // 2,000 liters came out after 20 days, so it takes 20 more to be full again.
  var saved = small_book()
  saved.save_visit(demba, partly_emptied("2027-01-21", 2000), date("2027-03-01"))
  tab = open_with(saved, page_of(demba))
  expect tab.texts(css(".rates b")) == ["100 L", "150 L"]
  expect tab.texts(css(".when-full")) == ["Likely full since Feb 10 Partly own history"]
  expect tab.has_text(css(".reasons"), "They've been raised")
}

test "an address that names no customer says so" {
  tab = open_with(small_book(), "/customers/99")
  expect tab.is_visible(role(:heading, "This customer isn't in the book"))
}

// The date with its label, and then the dry rate and the wet one.
fn estimate(tab: BrowserTab, tank: Int) -> List<Text> {
  tab.visit(page_of(tank))
  tab.texts(css(".when-full, .rates b"))
}

fn with_awas_visits(take visits: List<Visit>) -> Book {
  var saved = diary_book()
  for edit visit in visits {
    saved.last_id += 1
    visit.id = saved.last_id
  }

  tank_in(edit saved, awa).visits = visits
  saved
}

test "one slow tank doesn't take similar households off Calls" {
  saved = with_awas_visits([emptied_by_another("2025-03-01"), emptied("2027-03-01", 3000)])
  tab = open_with(saved, "/")
  expect tab.texts(css(".round .name")) == ["Cheikh", "Binta"]
  expect estimate(tab, awa)[1..] == ["17 L", "25 L"]
  expect estimate(tab, binta) == ["Full in 10 days Rule of thumb", "30 L", "45 L"]
  expect estimate(tab, cheikh) == ["Full in 2 days Rule of thumb", "30 L", "45 L"]
  expect tab.texts(css(".reasons")) == [
    "This tank hasn't been measured from empty to empty yet, so its rates come from a rule of "
      + "thumb, since fewer than three similar households have been measured, and borrowing from "
      + "Awa would make it slower.",
  ]
}

test "one tank that's faster than the rule of thumb still lends" {
  saved = with_awas_visits([emptied_by_another("2026-11-26"), emptied("2027-01-25", 3000)])
  tab = open_with(saved, "/")
  expect estimate(tab, binta) == ["Likely full since Jan 30 Similar households", "50 L", "75 L"]
  expect estimate(tab, cheikh) == ["Likely full since Jan 22 Similar households", "50 L", "75 L"]
}

test "the page names the season in which the rule of thumb stands in for a lender" {
  (wet, dry, season) = each((50, 25, "dry"), (40, 40, "wet"))
  tab = open_with(with_awas_visits(seasoned_visits(wet, dry)), page_of(binta))
  expect tab.is_visible("Similar households")
  expect tab.has_text(
    css(".reasons"),
    "similar households: Awa. In the {season} season it goes by a rule of thumb, since fewer",
  )
}

test "it takes three lenders to make a tank slower than the rule of thumb" {
  (measured, expected) = each(
    (2, "Full in 2 days Rule of thumb, 30 L, 45 L"),
    (3, "Full around Apr 22 Similar households, 20 L, 30 L"),
  )

  var saved = diary_book()
  for tank in [demba, emma, fatou][..measured] {
    for visit in [emptied_by_another("2026-11-21"), emptied("2027-03-01", 2000)] {
      saved.save_visit(tank, visit, date("2027-03-01"))
    }
  }

  expect estimate(open_with(saved, "/"), cheikh).join(", ") == expected
}

// Awa was left empty 30 days ago, and a rival has taken some since.
fn after_a_rival(todays_liters: Int) -> BrowserTab {
  rivals = partly_emptied_by_another("2027-02-15")
  visits = [emptied_by_another("2027-01-30"), rivals, emptied("2027-03-01", todays_liters)]
  open_with(with_awas_visits(visits), "/")
}

test "a fill with blank liters isn't measured or lent, but its known liters raise the rates" {
  tab = after_a_rival(3000)
  expect estimate(tab, awa) == ["Full in 30 days Partly own history", "100 L", "150 L"]
  expect tab.texts(css(".reasons")) == [
    "This tank hasn't been measured from empty to empty yet, so its rates come from a rule of "
      + "thumb, since no similar household has been measured. They've been raised, since its "
      + "visits took more than they'd account for.",
  ]

  expect estimate(tab, binta) == ["Full in 10 days Rule of thumb", "30 L", "45 L"]
}

test "known liters that are no surprise don't make such a fill a history" {
  expect estimate(after_a_rival(600), awa) == ["Full around Jun 9 Rule of thumb", "30 L", "45 L"]
}

test "once a fill has blank liters, its last days alone can raise the rates" {
  tab = open_with(diary_book(), page_of(awa))
  record_visit(tab, "Awa", 2000, not_empty, day: "2027-02-19")
  record_visit(tab, "Awa", 3000, left_empty)
  expect estimate(tab, awa) == ["Full around Apr 27 Partly own history", "53 L", "79 L"]

  // February 19 left at most 1,000 liters, so at least 2,000 came in the last ten days.
  record_visit(tab, "Awa", none, not_empty, day: "2027-02-24", truck: "Someone else's")
  expect estimate(tab, awa) == ["Full in 15 days Partly own history", "200 L", "300 L"]
}

test "a tank that floods is learned on both sides of five times faster, but not beyond ten" {
  (days_apart, count, basis, dry, wet, left_out) = each(
    (20, 3, "Own history", "31 L", "148 L", 0),
    (15, 3, "Own history", "32 L", "197 L", 0),
    (5, 7, "Partly own history", "400 L", "600 L", 1),
  )

  rains =
    List.filled_by(count, n => emptied("{days_after(date("2026-07-01"), n * days_apart)}", 3000))
  tab = open_with(with_awas_visits([emptied_by_another("2026-03-23")] + rains), page_of(awa))
  expect tab.texts(css(".basis, .rates b")) == [basis, dry, wet]
  expect tab.count(css(".reasons", showing: "from Mar 23, 2026 to Jul 1, 2026 was left out"))
    == left_out
  expect tab.count(css(".reasons")) == 1 + left_out
}

test "a tank that fills ten times faster in the rains is learned from all of its fills" {
  // That's exactly 30 liters a dry day and 300 a wet one.
  rains = List.filled_by(13, n => emptied("{days_after(date("2026-07-01"), n * 10)}", 3000))
  visits = [emptied_by_another("2026-03-23")] + rains + [emptied("2027-01-10", 3000)]
  tab = open_with(with_awas_visits(visits), "/")
  [when, dry, wet] = estimate(tab, awa) else panic("there's a date and two rates")
  expect tab.texts(css(".reasons")) == [
    "These rates rest on this tank's own history alone: 14 fills, measured from empty to empty.",
  ]
  expect when.starts_with("Full around Apr ") and when.ends_with(" Own history")
  expect dry.replace(" L", "").to_int() is some(27..=33)
  expect wet.replace(" L", "").to_int() is some(270..=330)
  expect estimate(tab, binta)[1..] == [dry, wet]
}
