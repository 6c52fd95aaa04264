import test_tabs { css, role, wait }
import ../books { cheikh, page_of, small_book, tank_in }
import ../rules/book { Book }
import ../rules/samples { emptied }
import ../rules/tanks { Visit }
import ../steps { open_with }

with test_tabs

// Cheikh's tank was left empty on January 1, and is full by now.
fn with_cheikh_emptied(day: Str) -> Book {
  var saved = small_book()
  tank_in(edit saved, cheikh).visits.push(Visit { ..emptied(day, 2000), id: 99 })
  saved
}

test "a saved visit from next year can't quietly keep a full tank off the list" {
  tab = open_with(with_cheikh_emptied("2028-01-01"), "/")
  expect tab.has_text(role(:alert), "The visit to Cheikh on Jan 1, 2028 is in the future")

  tab.click("Go to the visits")
  tab.click("Change the visit of Jan 1, 2028")
  tab.click("Remove visit")
  tab.click("Calls")
  expect tab.count(role(:alert)) == 0 and tab.texts(css(".next h2")) == ["Cheikh"]
}

test "a saved book with a tank left empty twice in a day still opens, and says so" {
  tab = open_with(with_cheikh_emptied("2027-01-01"), "/customers")
  expect tab.is_visible("5 customers, 5 tanks")
  expect tab.has_text(role(:alert), "Cheikh on Jan 1, 2027 leaves the tank empty a second time")
}

test "a saved visit of 4 liters counts, and every screen warns of it until it's corrected" {
  var saved = with_cheikh_emptied("2027-02-20")
  tank_in(edit saved, cheikh).visits[1].liters = 4
  tab = open_with(saved, "/")
  for address in ["/", "/customers", "/trucks", "/backup", "/help", page_of(cheikh)] {
    tab.visit(address)
    expect tab.has_text(role(:alert), "Cheikh on Feb 20, 2027 removed fewer than 50 liters")
  }

  expect tab.has_text(css(".reasons"), "with 1 fill measured")
  tab.click("Change the visit of Feb 20, 2027")
  tab.type(css("[name=liters]"), "2000")
  tab.click("Save")
  expect tab.count(role(:alert)) == 0
}

test "the warning goes once the clock catches up" {
  tab = open_with(with_cheikh_emptied("2027-03-02"), "/")
  expect tab.count(role(:alert)) == 1
  wait(24h)
  expect tab.count(role(:alert)) == 0
}
