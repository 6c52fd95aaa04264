// What the tests do and read on the Diary.
import test_tabs { BrowserTab, css, role }
import ../books { page_of }
import ../rules/samples { march }
import ../steps { left_empty, record_visit }

// Each truck with its trips, and then its stops.
pub fn plan(tab: BrowserTab, day: Str) -> Text {
  tab.texts(css("[aria-label='{day}'] h3, [aria-label='{day}'] .title")).join(", ")
}

pub fn days(tab: BrowserTab) -> List<Text> { tab.texts(css(".day h2")) }

// The lines of the driver's text for today that name this household.
pub fn told(tab: BrowserTab, truck: Str, name: Str) -> List<Text> {
  tab.click("Copy for the driver of {truck} on Mar 1")
  (tab.copied() else "").lines().filter(it => it.starts_with(name)).map(it => "{it}")
}

// What a day has once Awa, Binta and Demba are booked for it, in that order.
pub const first_plan = "Big 1 of 1 trip, Awa, Binta, Small 2 of 2 trips, Demba, Demba"

// Records today's visit from the job's last stop, by the truck that the Diary has for it.
pub fn do_job(tab: BrowserTab, name: Str) {
  record_visit(tab, name, 2800, left_empty, within: "ul:last-child")
}

// Returns whether the form warned that there's no room.
pub fn book_on(tab: BrowserTab, name: Str, tank: Int, day: Int) -> Bool {
  tab.visit(page_of(tank))
  tab.click("Book {name}")
  tab.type("Day", "{march(day)}")
  is_warned = tab.texts(role(:alert)).any(it => it.starts_with("There's no room that day."))
  tab.click("Save")
  tab.click("Diary")
  is_warned
}

pub fn book_today(tab: BrowserTab, name: Str, tank: Int) -> Bool { book_on(tab, name, tank, 1) }

pub fn cancel(tab: BrowserTab, name: Str) {
  tab.click("Move or cancel {name}")
  tab.click("Cancel booking")
}

pub fn switch_truck(tab: BrowserTab, name: Str) {
  tab.click("Trucks")
  tab.click("Working: {name}")
  tab.click("Diary")
}

pub fn warnings_on_calls(tab: BrowserTab) -> List<Text> {
  tab.click("Calls")
  tab.texts(role(:alert))
}
