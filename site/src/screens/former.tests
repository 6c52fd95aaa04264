// Marking a customer as former and bringing them back, as each screen shows it.
import test_tabs { BrowserTab, css, open_tab, role, wait }
import ../books {
  awa, binta, cheikh, customer, customer_in, demba, diary_book, emma, fatou, owner_of, page_of,
}
import ../rules/book { Book, Customer }
import ../rules/samples { date, emptied, march, partly_emptied }
import ../steps {
  days_later, left_empty, not_empty, open_with, record_visit, restored_on_a_phone, save_day, totals,
}
import ./diary_steps { told }

with test_tabs

// Awa, Binta and Cheikh are due, and Emma has no date.
fn four_customers() -> Book {
  var saved = diary_book()
  for tank in [demba, fatou] { saved.remove_customer(owner_of(tank)) }
  saved
}

// Presses a button on the page of this tank's customer, and goes back to Calls.
fn press(tab: BrowserTab, tank: Int, button: Str) {
  tab.visit(page_of(tank))
  tab.click(button)
  tab.click("Calls")
}

fn mark(tab: BrowserTab, tank: Int) { press(tab, tank, "Mark as former") }
fn bring_back(tab: BrowserTab, tank: Int) { press(tab, tank, "Bring back") }

// Unfolds the list, and gives its heading and its names.
fn former(tab: BrowserTab) -> List<Text> {
  if tab.count(css("summary")) > 0 { tab.click(css("summary")) }
  tab.texts(css("summary, .former a"))
}

fn set_aside(tab: BrowserTab) -> List<Text> { tab.texts(css(".aside h2, .aside .name")) }

test "a former customer leaves the rounds, the totals and Call next, until that's undone" {
  tab = open_with(four_customers(), "/")
  expect totals(tab) == ["3", "0", "2", "9,000 L"] and former(tab).is_empty()
  mark(tab, cheikh)
  expect tab.texts(css(".round h2")) == ["Yoff 2 tanks, 1 load"]
  expect tab.texts(css(".next h2")) == ["Awa"] and totals(tab) == ["2", "0", "1", "6,000 L"]
  expect not tab.is_visible(css(".former a"))
  expect former(tab) == ["Former customers (1)", "Cheikh"]
  expect tab.attribute(css("main > :last-child a"), "href") == page_of(cheikh)
  tab.click("Undo")
  expect tab.texts(css(".next h2")) == ["Cheikh"] and former(tab).is_empty()
}

test "a former customer is still found, and keeps an estimate, but can't be booked" {
  tab = open_with(four_customers(), "/")
  mark(tab, awa)
  expect tab.texts(css("[aria-label=Yoff] .name, [aria-label=Yoff] .load"))
    == ["Binta", "Load 1 Small Binta 3,000 L 3,000 of 4,000 L · 10 of 40 m of hose"]
  tab.click("Customers")
  expect tab.count(css(".badge", text: "Former")) == 1
  tab.type(css("input[type=search]"), "Awa")
  expect test_tabs.becomes_true(1s, () => tab.texts(css("tbody a, .badge")) == ["Awa", "Former"])
  tab.click("Awa")
  expect tab.texts(css("hgroup .badge, .when-full")) == ["Former", "Full in 5 days Rule of thumb"]
  expect not tab.is_visible("Book Awa")
  tab.click("Bring back")
  expect tab.is_visible("Book Awa") and not tab.is_visible("Former")
  tab.click("Calls")
  expect tab.texts(css("[aria-label=Yoff] .load"))
    == ["Load 1 Big Awa 3,000 L Binta 3,000 L 6,000 of 8,000 L · 10 of 20 m of hose"]
}

test "a tank that's added later is former too, and its customer is listed once" {
  tab = open_with(four_customers(), "/")
  for tank in [emma, awa] { mark(tab, tank) }
  tab.visit(page_of(awa))
  tab.click("Add tank")
  tab.type(css("[name=label]"), "Yard")
  tab.type("Size in liters", "2000")
  tab.type("People using it", "10")
  tab.type("Meters of hose", "10")
  tab.click("Save")
  expect tab.count(css(".tank")) == 2 and not tab.is_visible("Book Awa (Yard)")
  tab.click("Calls")
  expect set_aside(tab).is_empty() and former(tab) == ["Former customers (2)", "Awa", "Emma"]
  bring_back(tab, awa)
  expect set_aside(tab) == ["No date yet", "Awa (Yard)"]
}

test "a not yet is hidden while the customer is former, and stands again once they're back" {
  tab = open_with(four_customers(), "/")
  tab.click("Answer from Binta: Not called")
  tab.click(role(:menuitemradio, "Not yet"))
  mark(tab, binta)
  expect tab.texts(css(".name")) == ["Cheikh", "Awa", "Emma"]
  expect former(tab) == ["Former customers (1)", "Binta"]
  bring_back(tab, binta)
  expect set_aside(tab) == ["Not yet", "Binta", "No date yet", "Emma"]
}

test "a former customer's history still lends" {
  var saved = four_customers()
  saved.save_visit(awa, emptied("2027-01-25", 3000), march(1))
  tab = open_with(saved, "/")
  if each(false, true) { mark(tab, awa) }
  tab.visit(page_of(binta))
  expect tab.texts(css(".when-full, .rates b"))
    == ["Likely full since Jan 30 Similar households", "50 L", "75 L"]
  expect tab.has_text(css(".reasons"), "similar households: Awa.")
}

test "changing a former customer's details or visits doesn't bring them back" {
  tab = open_with(four_customers(), page_of(cheikh))
  tab.click("Mark as former")
  tab.click("Change customer")
  tab.type("Phone", "77 123 45 67")
  tab.click("Save")
  record_visit(tab, "Cheikh", none, left_empty, truck: "Someone else's")
  expect tab.is_visible("77 123 45 67")
  expect tab.texts(css("hgroup .badge, .when-full strong")) == ["Former", "Full around Jun 9"]
}

test "with everyone who's due marked there's nobody to call, after a reload or a restore too" {
  set_time_limit(120s)
  tab = open_with(four_customers(), "/")
  for tank in [awa, binta, cheikh] { mark(tab, tank) }
  tab.reload()
  phone = restored_on_a_phone(tab)
  for shown in [tab, phone] {
    shown.click("Calls")
    expect shown.is_visible(role(:heading, "Nobody to call"))
    expect set_aside(shown) == ["No date yet", "Emma"]
    expect former(shown) == ["Former customers (3)", "Awa", "Binta", "Cheikh"]
  }
}

test "the list is alphabetical whatever the case or accents, and has namesakes and those with no tank" {
  var saved = Book { last_id: 100 }
  for i, name in ["Fatou", "Émile", "awa", "Binta", "Fatou"] {
    known = customer(i * 10 + 11, name, "Yoff", 3000, 10, [])
    saved.customers.push(Customer { ..known, tanks: [], is_former: true })
  }

  tab = open_with(saved, "/")
  expect former(tab) == ["Former customers (5)", "awa", "Binta", "Émile", "Fatou", "Fatou"]
  tab.click("Customers")
  expect tab.count(css(".badge", text: "Former")) == 5
}

test "a double press marks a customer, and doesn't bring them back" {
  tab = open_with(four_customers(), page_of(awa))
  tab.double_click("Mark as former")
  expect tab.is_visible("Former")
}

test "a former customer's booking stays in the Diary, to be moved or canceled" {
  tab = open_with(diary_book([awa, binta]), "/")
  mark(tab, awa)
  expect tab.texts(css(".round .name")) == ["Cheikh", "Binta"]
  expect totals(tab) == ["1", "1", "1", "3,000 L"]
  tab.click("Diary")
  expect tab.texts(css("[aria-label='Mar 4'] .title")) == ["Awa Former", "Binta"]
  tab.click("Move or cancel Awa")
  save_day(tab, "2027-03-05")
  tab.click("Awa")
  expect tab.texts(css("hgroup .badge")) == ["Former", "Booked for Fri, Mar 5"]
  tab.click("Move or cancel Awa")
  tab.click("Cancel booking")
  expect tab.texts(css("hgroup .badge")) == ["Former"] and not tab.is_visible("Book Awa")
}

test "a former customer's booking keeps its room" {
  tab = open_with(diary_book([awa, binta, demba, cheikh]), "/")
  mark(tab, demba)
  tab.click("Diary")
  expect tab.texts(css(".no-room .title")) == ["Cheikh"]
  expect tab.texts(css("[aria-label=Small] .title")) == ["Demba Former", "Demba Former"]
}

test "a former customer's stop says so, and marking them says that it's still in the Diary" {
  var tab = open_with(diary_book([awa]), page_of(awa))
  tab.click("Mark as former")
  expect tab.is_visible("Marked Awa as former. Their booking is still in the Diary.")
  tab.click("Diary")
  expect tab.texts(css("[aria-label=Small] .title")) == ["Awa Former"]
  tab.click("Copy for the driver of Small on Mar 4")
  expect (tab.copied() else "").contains("\nAwa · Former\n")
  tab = days_later(tab, 4, "/diary")
  expect tab.texts(css(".missed .title")) == ["Awa Former"]
  bring_back(tab, awa)
  tab.click("Diary")
  expect tab.texts(css(".missed .title")) == ["Awa"]
}

test "a job that's under way isn't said to be still in the Diary, and its stops have both marks" {
  tab = open_with(diary_book([fatou], day: 1), page_of(fatou))
  record_visit(tab, "Fatou", 8000, not_empty)
  tab.click("Mark as former")
  expect tab.is_visible("Marked Fatou as former")
  expect not tab.screen().contains("still in the Diary")
  tab.click("Diary")
  marked = "Fatou · Former · 1 of 3 trips made"
  expect told(tab, "Small", "Fatou") == [marked, marked]
}

test "marking someone with several bookings counts them" {
  var saved = diary_book([awa, binta, emma])
  for other in [binta, cheikh, emma] {
    tank = customer_in(edit saved, other).tanks.remove(0)
    customer_in(edit saved, awa).tanks.push(tank)
  }

  tab = open_with(saved, page_of(awa))
  tab.click("Mark as former")
  expect tab.is_visible("Marked Awa as former. Their 3 bookings are still in the Diary.")
}

// Fatou is under way today, Cheikh has no room, and Demba is done without any. Emma is missed, and
// Awa and Binta share a load on March 4.
fn with_every_kind_of_stop() -> Book {
  var saved = diary_book([fatou, cheikh, demba], day: 1)
  saved.save_visit(fatou, partly_emptied("2027-03-01", 8000), march(1))
  saved.save_visit(demba, emptied("2027-03-01", 6000), march(1))
  saved.save_booking(emma, date("2027-02-27"), date("2027-02-26"))
  for tank in [awa, binta] { saved.save_booking(tank, march(4), march(1)) }
  saved
}

test "whoever is marked, just their stops say Former, in the Diary and in each driver's text" {
  saved = with_every_kind_of_stop()
  tank = each(awa, binta, cheikh, demba, emma, fatou)
  name = customer_in(saved, tank).contact.name
  tab = open_with(saved, page_of(tank))
  tab.click("Mark as former")
  is_open = name is not "Fatou" | "Demba"
  expect tab.screen().contains("still in the Diary") == is_open

  tab.click("Diary")
  var lines = tab.texts(css(".title"))
  for sheet in ["Big on Mar 1", "Small on Mar 1", "Big on Mar 4"] {
    tab.click("Copy for the driver of {sheet}")
    for line in (tab.copied() else "").lines() { lines.push(line.replace(" · ", " ")) }
  }

  expect lines.any(it => it.starts_with(name))
  for line in lines { expect line.contains("Former") == line.starts_with(name) }
}

test "Calls warns if a former customer's booking has no room, but has no call once it's missed" {
  var tab = open_with(diary_book([awa, binta, demba, cheikh], day: 1), "/")
  mark(tab, cheikh)
  expect tab.texts(role(:alert)) == ["No room on Mon, Mar 1 for Cheikh. See the Diary"]
  tab = days_later(tab, 1, "/")
  expect tab.texts(css(".next h2, .round .name")) == ["Awa", "Awa", "Binta", "Demba"]
  tab.click("Diary")
  expect tab.texts(css(".missed .name")) == ["Awa", "Binta", "Cheikh", "Demba"]
}

test "a form that's open doesn't book a customer whom another tab has marked" {
  tab = open_with(four_customers(), page_of(awa))
  tab.click("Book Awa")
  mark(open_tab("/"), awa)
  wait(1s)
  tab.click("Save")
  expect tab.is_visible("This is a former customer. Bring them back to book a day.")
  expect tab.count(css(".booking")) == 0
}
