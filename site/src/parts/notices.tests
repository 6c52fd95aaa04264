import test_tabs { css, role, wait }
import ../books { open_with, small_book }
import ../rules/book { Book }
import ../rules/samples { emptied }
import ../rules/tanks { Visit }

with test_tabs

// Cheikh's tank was left empty on January 1, and is full by now.
fn with_cheikh_emptied(day: Str) -> Book {
  var saved = small_book()
  saved.customers[2].tanks[0].visits.push(Visit { ..emptied(day, 2000), id: 99 })
  saved
}

test "a saved visit from next year can't quietly keep a full tank off the list" {
  tab = open_with(with_cheikh_emptied("2028-01-01"), "/")
  expect tab.has_text(role(:alert), "The visit to Cheikh on Jan 1, 2028 is in the future")

  tab.click("Go to the visits")
  tab.click("Change the visit of Jan 1, 2028")
  tab.click("Remove visit")
  tab.click("Calls")
  expect tab.count(role(:alert)) == 0 and tab.texts(css(".next h2")) == ["Cheikh"]
}

test "a saved book with a tank left empty twice in a day still opens, and says so" {
  tab = open_with(with_cheikh_emptied("2027-01-01"), "/customers")
  expect tab.is_visible("5 customers, 5 tanks")
  expect tab.has_text(role(:alert), "Cheikh on Jan 1, 2027 leaves the tank empty a second time")
}

test "the warning goes once the clock catches up" {
  tab = open_with(with_cheikh_emptied("2027-03-02"), "/")
  expect tab.count(role(:alert)) == 1
  wait(24h)
  expect tab.count(role(:alert)) == 0
}
