// What the page's tests do and read on more than one screen.
import json
import test_tabs { BrowserTab, css, open_tab, wait }
import ./rules/book { Book }

pub fn open_with(saved: Book, address: Str) -> BrowserTab {
  tab = open_tab(address)
  tab.store(:unsent, "book", json.encode(saved))
  tab.reload()
  tab
}

// Closes the tab, and opens a new one once the days have passed.
pub fn days_later(tab: BrowserTab, days: Int, address: Str) -> BrowserTab {
  tab.close()
  wait(24h * days)
  open_tab(address)
}

// Fills in the booking form, which has to be open.
pub fn save_day(tab: BrowserTab, day: Str) {
  tab.type("Day", day)
  tab.click("Save")
}

// What the visit form's question can be answered with.
pub const left_empty = "Yes, it's empty"
pub const not_empty = "No, some is left"

// Fills in the visit form, which has to be open. With no `liters` that field is left blank, and
// with no `day` or `truck` the form's own choice stands.
pub fn save_visit(
  tab: BrowserTab,
  liters: Int?,
  afterward: Str,
  day: Str? = none,
  truck: Str? = none,
) {
  if day is some(typed) { tab.type("Date", typed) }
  if truck is some(chosen) { tab.type("Truck", chosen) }
  tab.type(css("[name=liters]"), liters.map(it => "{it}") else "")
  tab.click(afterward)
  tab.click("Save")
}

// Opens the visit form and fills it in. If the household has several buttons for that, `within` is
// a selector for what's around the one to press.
pub fn record_visit(
  tab: BrowserTab,
  name: Str,
  liters: Int?,
  afterward: Str,
  day: Str? = none,
  truck: Str? = none,
  within: Str = "main",
) {
  tab.click(css("{within} [aria-label='Record visit to {name}']"))
  save_visit(tab, liters, afterward, day: day, truck: truck)
}

// Chooses a file on the Backup screen, which has to be open.
pub fn open_file(tab: BrowserTab, contents: [u8]) {
  tab.add_file("backup.json", "application/json", contents)
  tab.type(css("input[type=file]"), "backup.json")
}

// Downloads a backup of this tab's book, and gives a tab on another device that has restored it.
pub fn restored_on_a_phone(tab: BrowserTab) -> BrowserTab {
  tab.click("Backup")
  tab.click("Download a backup")
  phone = open_tab("/backup", browser: "phone")
  open_file(phone, tab.downloads()[0].body)
  phone.click("Replace")
  phone
}

// What the open form says is wrong.
pub fn problems(tab: BrowserTab) -> List<Text> { tab.texts(css(".field-error, .form-error")) }

// The figures on Calls: to call, booked, loads, and liters to haul.
pub fn totals(tab: BrowserTab) -> List<Text> { tab.texts(css(".totals dd")) }
