import test_tabs { css, open_tab, role }
import ../books { small_book }
import ../rules/book { Book }
import ../steps { open_with }

with test_tabs

test "each tank is listed with its level, its date and what they rest on" {
  tab = open_with(small_book(), "/customers")
  expect tab.texts(css("tbody tr")) == [
    "Awa 77 000 00 10 Yoff 3,500 L Jan 1 84% Full in 11 days Own history",
    "Binta 77 000 00 20 Yoff 3,000 L Feb 11 88% Full in 7 days Similar households",
    "Cheikh 77 000 00 30 Pikine 2,500 L Jan 1 100% Likely full since Feb 20 Similar households",
    "Demba 77 000 00 40 Pikine 6,000 L Jan 1 78% Full in 16 days Rule of thumb",
    "Emma 77 000 00 50 Ngor 4,000 L None ? No date yet Similar households",
  ]
}

test "the table sorts by date, and finds a customer by phone number" {
  tab = open_with(small_book(), "/customers")
  tab.click(role(:button, "Estimate"))
  expect tab.texts(css("tbody a")) == ["Cheikh", "Binta", "Awa", "Demba", "Emma"]
  tab.type(css("input[type=search]"), "40")
  expect test_tabs.becomes_true(1s, () => tab.texts(css("tbody a")) == ["Demba"])
}

test "a first visit shows the example, and an empty book says so" {
  expect open_tab("/customers").is_visible("19 customers, 19 tanks")
  expect open_with(Book {}, "/customers").is_visible("There's nobody in the book yet.")
}
