import test_tabs { BrowserTab, css, open_tab, role, wait }
import ../books { diary_book, emma, small_book }
import ../steps { open_with, save_day, totals }

with test_tabs

fn next(tab: BrowserTab) -> List<Text> { tab.texts(css(".next h2")) }

fn answer(tab: BrowserTab, label: Str) {
  tab.click(css(".next button", text: label))
  if label == "Booked" { tab.click("Save") }
  wait(1s)
}

test "each answer moves on to the next household, until all have been tried" {
  tab = open_with(small_book(), "/")
  answer(tab, "Booked")
  expect next(tab) == ["Binta"]
  answer(tab, "No answer")
  expect next(tab) == ["Awa"]
  answer(tab, "Not yet")
  expect next(tab) == ["That's everyone for today"]

  tab.reload()
  expect tab.texts(css(".round .answer")) == ["Booked", "No answer"]
  expect tab.texts(css("[aria-label='Not yet'] .name")) == ["Awa"]
  expect totals(tab) == ["1", "1", "1", "3,000 L"]
}

test "a double click doesn't answer for the next household too" {
  label = each("Booked", "No answer", "Not yet")
  tab = open_with(small_book(), "/")
  tab.double_click(css(".next button", text: label))
  if label == "Booked" { tab.click("Save") }
  expect next(tab) == ["Binta"]
}

test "an answer can be given in a row, and taken back" {
  tab = open_with(small_book(), "/")
  tab.click("Answer from Cheikh: Not called")
  tab.click(role(:menuitemradio, "Not yet"))
  expect next(tab) == ["Binta"]
  tab.click("Answer from Cheikh: Not yet")
  tab.click(role(:menuitemradio, "Not called"))
  expect next(tab) == ["Cheikh"]
}

test "Undo takes back one change at a time, and says which" {
  tab = open_with(small_book(), "/")
  expect tab.is_disabled("Undo")
  answer(tab, "Booked")
  answer(tab, "Not yet")
  tab.click("Undo")
  expect next(tab) == ["Binta"] and tab.is_visible("Undone. Binta: Not yet")
  tab.click("Undo")
  expect next(tab) == ["Cheikh"] and tab.is_disabled("Undo")
}

test "two tabs share the list, and neither can undo over the other's work" {
  office = open_with(small_book(), "/")
  yard = open_tab("/")
  answer(office, "Booked")
  answer(yard, "No answer")
  expect office.texts(css(".round .answer")) == ["Booked", "No answer", "Not called"]
  expect office.is_disabled("Undo")
  yard.click("Undo")
  wait(1s)
  expect office.texts(css(".round .answer")) == ["Booked", "Not called", "Not called"]
}

test "a form that's open books its own household, even if another tab brings up the next" {
  office = open_with(small_book(), "/")
  office.click(css(".next button", text: "Booked"))
  answer(open_tab("/"), "No answer")
  office.click("Save")
  expect office.texts(css(".round .answer")) == ["Booked", "Not called", "Not called"]
}

test "a booking outlasts no answer, and can be moved or canceled from its row" {
  tab = open_with(diary_book([emma]), "/")
  menu = css("[aria-label=Ngor] .answer")
  badge = css("[aria-label=Ngor] .booking")
  for item in ["No answer", "Not called"] {
    tab.click(menu)
    tab.click(role(:menuitemradio, item))
    expect tab.texts(badge) == ["Booked for Thu, Mar 4"]
  }

  tab.click(menu)
  tab.click("Move booking")
  save_day(tab, "2027-03-05")
  expect tab.texts(badge) == ["Booked for Fri, Mar 5"]
  tab.click(menu)
  tab.click(each(role(:menuitemradio, "Not yet"), role(:menuitem, "Cancel booking")))
  expect tab.count(css(".booking")) == 0
}
