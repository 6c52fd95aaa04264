import test_tabs { BrowserTab, css, open_tab, role, wait }
import ../books { open_with, small_book }

with test_tabs

fn next(tab: BrowserTab) -> List<Text> { tab.texts(css(".next h2")) }

fn answer(tab: BrowserTab, label: Str) {
  tab.click(css(".next button", text: label))
  wait(1s)
}

test "each answer moves on to the next household, until all have been tried" {
  tab = open_with(small_book(), "/")
  answer(tab, "Booked")
  expect next(tab) == ["Binta"]
  answer(tab, "No answer")
  expect next(tab) == ["Awa"]
  answer(tab, "Not yet")
  expect next(tab) == ["That's everyone for today"]

  tab.reload()
  expect tab.texts(css(".round .answer")) == ["Booked", "No answer"]
  expect tab.texts(css("[aria-label='Not yet'] .name")) == ["Awa"]
  expect tab.texts(css(".totals dd")) == ["1", "1", "2", "5,500 L"]
}

test "a double click doesn't book the next household too" {
  tab = open_with(small_book(), "/")
  tab.double_click(css(".next button", text: "Booked"))
  expect next(tab) == ["Binta"]
}

test "an answer can be given in a row, and taken back" {
  tab = open_with(small_book(), "/")
  tab.click("Answer from Cheikh: Not called")
  tab.click(role(:menuitemradio, "Not yet"))
  expect next(tab) == ["Binta"]
  tab.click("Answer from Cheikh: Not yet")
  tab.click(role(:menuitemradio, "Not called"))
  expect next(tab) == ["Cheikh"]
}

test "Undo takes back one change at a time, and says which" {
  tab = open_with(small_book(), "/")
  expect tab.is_disabled("Undo")
  answer(tab, "Booked")
  answer(tab, "Not yet")
  tab.click("Undo")
  expect next(tab) == ["Binta"] and tab.is_visible("Undone. Binta: Not yet")
  tab.click("Undo")
  expect next(tab) == ["Cheikh"] and tab.is_disabled("Undo")
}

test "two tabs share the list, and neither can undo over the other's work" {
  office = open_with(small_book(), "/")
  yard = open_tab("/")
  answer(office, "Booked")
  answer(yard, "No answer")
  expect office.texts(css(".round .answer")) == ["Booked", "No answer", "Not called"]
  expect office.is_disabled("Undo")
  yard.click("Undo")
  wait(1s)
  expect office.texts(css(".round .answer")) == ["Booked", "Not called", "Not called"]
}
