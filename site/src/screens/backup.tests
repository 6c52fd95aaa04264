import test_tabs { BrowserTab, css, open_tab, role }
import ../books { awa, binta, emma, page_of, small_book, tank_in }
import ../rules/samples { date, emptied }
import ../rules/tanks { Visit }
import ../steps { open_file, open_with }

with test_tabs

fn customer_count(tab: BrowserTab) -> List<Text> {
  tab.click("Customers")
  tab.texts(css("hgroup p"))
}

test "a backup moves the book to another device, once that's confirmed" {
  office = open_with(small_book(), "/backup")
  office.click("Download a backup")
  file = office.downloads()[0]
  expect file.name == "septic-round-2027-03-01.json"

  phone = open_tab("/backup", browser: "phone")
  open_file(phone, file.body)
  expect phone.is_visible(
    "It's from Mar 1, 2027, and has 5 customers. The book that's here has 19."
  )
  phone.click("Cancel")
  expect phone.is_disabled("Undo")

  open_file(phone, file.body)
  phone.click("Replace")
  phone.reload()
  expect customer_count(phone) == ["5 customers, 5 tanks"]
}

test "a file that isn't a backup changes nothing" {
  tab = open_with(small_book(), "/backup")
  open_file(tab, `{"customers": []}`)
  expect tab.has_text(role(:alert), "isn't a Septic Round backup")
  expect customer_count(tab) == ["5 customers, 5 tanks"]
}

test "a file that's cut off halfway changes nothing" {
  tab = open_tab("/backup")
  good = backup.write(small_book(), date("2027-03-01"))
  open_file(tab, good[..good.size / 2])
  expect tab.texts(role(:alert))
    == ["That file isn't a Septic Round backup, or it's damaged. Nothing was changed."]
  expect tab.count(css("dialog")) == 0 and tab.is_disabled("Undo")

  open_file(tab, good)
  tab.click("Replace")
  expect tab.count(role(:alert)) == 0
  expect customer_count(tab) == ["5 customers, 5 tanks"]
}

test "a backup with a wrong visit is restored, and the page warns until that's corrected" {
  tab = open_tab("/backup")
  file = backup.write(small_book(), date("2027-03-01")).replace("2027-02-11", "2027-03-05")
  wrong = "The visit to Binta on Mar 5, 2027 is in the future, unless this device's date is wrong."
  open_file(tab, file)
  expect tab.has_text(css("dialog"), wrong)
  tab.click("Cancel")
  expect tab.count(role(:alert)) == 0 and tab.is_disabled("Undo")

  open_file(tab, file)
  tab.click("Replace")
  expect customer_count(tab) == ["5 customers, 5 tanks"]
  for address in ["/", "/customers", "/trucks", "/backup", "/help", page_of(binta)] {
    tab.visit(address)
    expect tab.has_text(role(:alert), "{wrong} Until that's put right, the estimate may be off.")
  }

  tab.click("Change the visit of Mar 5, 2027")
  tab.type("Date", "2027-02-11")
  tab.click("Save")
  expect tab.count(role(:alert)) == 0
}

test "the dialog names the first of several wrong visits" {
  tab = open_tab("/backup")
  good = backup.write(small_book(), date("2027-03-01"))
  open_file(tab, good.replace("2026-11-01", "2026-07-01").replace("2027-02-11", "2028-02-01"))
  expect tab.has_text(css("dialog"), "Awa on Jul 1, 2026 leaves the tank empty a second time")
  expect not tab.has_text(css("dialog"), "Binta")
}

test "a restored visit from either end of the calendar can be reached and removed" {
  day = each("0000-01-01", "9999-12-31")
  is_left_empty = each(true, false)
  tank = each(awa, emma)
  var saved = small_book()
  tank_in(edit saved, tank).visits.push(Visit { ..emptied(day, 2000), id: 99, is_left_empty })
  tab = open_tab("/backup")
  open_file(tab, backup.write(saved, date("2027-03-01")))
  tab.click("Replace")
  tab.click("Calls")
  expect tab.is_visible(role(:heading, "Whom to call"))
  tab.click("Go to the visits")
  expect tab.count(css(".plot")) == 1
  row = if day.starts_with("9") { "first" } else { "last" }
  tab.click(css("tbody tr:{row}-child button"))
  tab.click("Remove visit")
  expect tab.count(role(:alert)) == 0
}

test "the example gives way to an empty book, which says where to begin" {
  tab = open_tab("/")
  tab.click("Start my own book")
  tab.click("Erase and start")
  tab.reload()
  expect not tab.is_visible("Start my own book")
  expect tab.texts(css(".empty a")) == ["Add a truck", "Add a customer"]
}

test "a saved book that can't be read is reported, and can be rescued" {
  tab = open_tab("/")
  tab.store(:unsent, "book", `{"customers": [`)
  tab.reload()
  tab.click("Download the damaged copy")
  expect tab.downloads()[0].text() == `{"customers": [`
}

test "a tap on the example that stands in for a damaged book doesn't lose that book" {
  tab = open_tab("/")
  tab.store(:unsent, "book", `{"customers": [`)
  tab.reload()
  tab.click(css(".next button", text: "Booked"))
  tab.click("Save")
  expect tab.count(role(:alert)) == 1
  tab.click("Download the damaged copy")
  expect tab.downloads()[0].text() == `{"customers": [`
}

type Write = change | undo | erase | restore

test "whatever is saved over a damaged book, it can still be downloaded" (writes: List<Write>) {
  tab = open_tab("/backup")
  expect not tab.is_visible("Download the damaged copy")
  tab.store(:unsent, "book", `{"customers": [`)
  for write in writes[..min(writes.size, 3)] {
    match write {
      :change => {
        tab.click("Trucks")
        if tab.count(css(".truck")) > 0 { tab.click(css(".truck:first-child input")) }
        tab.click("Backup")
      }
      :undo => if not tab.is_disabled("Undo") { tab.click("Undo") }
      :erase => {
        tab.click("Erase the book")
        tab.click("Erase and start")
        tab.click("Backup")
      }
      :restore => {
        open_file(tab, backup.write(small_book(), date("2027-03-01")))
        tab.click("Replace")
      }
    }
  }

  tab.reload()
  tab.click("Download the damaged copy")
  expect tab.downloads()[0].text() == `{"customers": [`
}

test "a change that couldn't be saved isn't announced as done, and is in the backup" {
  tab = open_with(small_book(), "/trucks")
  tab.set_storage_full(true)
  tab.click("Working: Big")
  expect tab.count(css(".toast")) == 0
  tab.click("Go to Backup")
  tab.click("Download a backup")
  expect tab.downloads()[0].text().contains(`"is_working":false`)
}
