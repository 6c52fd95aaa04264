import test_tabs { BrowserTab, css, open_tab, role }
import ../books { open_with, small_book }
import ../rules/samples { date }

with test_tabs

fn open_file(tab: BrowserTab, contents: [u8]) {
  tab.add_file("backup.json", "application/json", contents)
  tab.type(css("input[type=file]"), "backup.json")
}

fn customer_count(tab: BrowserTab) -> List<Text> {
  tab.click("Customers")
  tab.texts(css("hgroup p"))
}

test "a backup moves the book to another device, once that's confirmed" {
  office = open_with(small_book(), "/backup")
  office.click("Download a backup")
  file = office.downloads()[0]
  expect file.name == "septic-round-2027-03-01.json"

  phone = open_tab("/backup", browser: "phone")
  open_file(phone, file.body)
  expect phone.is_visible(
    "It's from Mar 1, 2027, and has 5 customers. The book that's here has 19."
  )
  phone.click("Cancel")
  expect phone.is_disabled("Undo")

  open_file(phone, file.body)
  phone.click("Replace")
  phone.reload()
  expect customer_count(phone) == ["5 customers, 5 tanks"]
}

test "a file that isn't a backup changes nothing" {
  tab = open_with(small_book(), "/backup")
  open_file(tab, `{"customers": []}`)
  expect tab.has_text(role(:alert), "isn't a Septic Round backup")
  expect customer_count(tab) == ["5 customers, 5 tanks"]
}

test "a backup with a visit that can't be right changes nothing, and the page says which" {
  tab = open_tab("/backup")
  good = backup.write(small_book(), date("2027-03-01"))
  open_file(tab, good.replace("2027-02-11", "2028-02-01"))
  expect tab.texts(role(:alert)) == [
    "That backup can't be used. The visit to Binta on Feb 1, 2028 is in the future, "
      + "unless this device's date is wrong. Nothing was changed.",
  ]

  open_file(tab, good.replace("2026-11-01", "2026-07-01"))
  expect tab.has_text(role(:alert), "Awa on Jul 1, 2026 leaves the tank empty a second time")
  expect tab.count(css("dialog")) == 0 and tab.is_disabled("Undo")

  open_file(tab, good)
  tab.click("Replace")
  expect tab.count(role(:alert)) == 0
  expect customer_count(tab) == ["5 customers, 5 tanks"]
}

test "the example gives way to an empty book, which says where to begin" {
  tab = open_tab("/")
  tab.click("Start my own book")
  tab.click("Erase and start")
  tab.reload()
  expect not tab.is_visible("Start my own book")
  expect tab.texts(css(".empty a")) == ["Add a truck", "Add a customer"]
}

test "a saved book that can't be read is reported, and can be rescued" {
  tab = open_tab("/")
  tab.store(:unsent, "book", `{"customers": [`)
  tab.reload()
  tab.click("Download the damaged copy")
  expect tab.downloads()[0].text() == `{"customers": [`
}

test "a tap on the example that stands in for a damaged book doesn't lose that book" {
  tab = open_tab("/")
  tab.store(:unsent, "book", `{"customers": [`)
  tab.reload()
  tab.click(css(".next button", text: "Booked"))
  expect tab.count(role(:alert)) == 1
  tab.click("Download the damaged copy")
  expect tab.downloads()[0].text() == `{"customers": [`
}

type Write = change | undo | erase | restore

test "whatever is saved over a damaged book, it can still be downloaded" (writes: List<Write>) {
  tab = open_tab("/backup")
  expect not tab.is_visible("Download the damaged copy")
  tab.store(:unsent, "book", `{"customers": [`)
  for write in writes[..min(writes.size, 3)] {
    match write {
      :change => {
        tab.click("Trucks")
        if tab.count(css(".truck")) > 0 { tab.click(css(".truck:first-child input")) }
        tab.click("Backup")
      }
      :undo => if not tab.is_disabled("Undo") { tab.click("Undo") }
      :erase => {
        tab.click("Erase the book")
        tab.click("Erase and start")
        tab.click("Backup")
      }
      :restore => {
        open_file(tab, backup.write(small_book(), date("2027-03-01")))
        tab.click("Replace")
      }
    }
  }

  tab.reload()
  tab.click("Download the damaged copy")
  expect tab.downloads()[0].text() == `{"customers": [`
}

test "a change that couldn't be saved isn't announced as done, and is in the backup" {
  tab = open_with(small_book(), "/trucks")
  tab.set_storage_full(true)
  tab.click("Working: Big")
  expect tab.count(css(".toast")) == 0
  tab.click("Go to Backup")
  tab.click("Download a backup")
  expect tab.downloads()[0].text().contains(`"is_working":false`)
}
