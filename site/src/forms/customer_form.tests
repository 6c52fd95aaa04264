import test_tabs { BrowserTab, css, open_tab, role, wait }
import ../books { awa, binta, emma, page_of, small_book }
import ../steps { open_with, problems }

with test_tabs

fn fill_tank(tab: BrowserTab, size: Str, people: Str) {
  tab.type("Size in liters", size)
  tab.type("People using it", people)
  tab.type("Meters of hose", "15")
}

fn fill_customer(tab: BrowserTab, name: Str, neighborhood: Str) {
  tab.click("Add customer")
  tab.type("Name", name)
  tab.type("Neighborhood", neighborhood)
  tab.type("Phone", "+221 77 123 45 67")
  fill_tank(tab, "1500", "6")
}

test "a new customer borrows a rate, and joins their neighborhood's load" {
  tab = open_with(small_book(), "/customers")
  fill_customer(tab, " Fanta ", "yoff ")
  tab.type(css("[name=day]"), "2027-01-20")
  tab.click("Save")

  // Six people get six tenths of Awa's rates, and it's been 40 days.
  expect tab.texts(css("main > header hgroup")) == ["Fanta Yoff"]
  expect tab.texts(css(".rates b")) == ["30 L", "60 L"]
  expect tab.texts(css(".when-full")) == ["Full in 10 days Similar households"]

  tab.click("Calls")
  expect tab.texts(css("[aria-label=Yoff] .load li"))
    == ["Binta 3,000 L", "Fanta 1,500 L", "Awa 3,500 L"]
}

test "a form with a mistake adds nobody, not even the half that was right" {
  tab = open_with(small_book(), "/customers")
  fill_customer(tab, " ", "Yoff")
  tab.type("Size in liters", "4")
  tab.click("Save")
  expect problems(tab) == ["Enter a name.", "Enter a size from 100 to 100,000 liters."]

  tab.type("Name", "Fanta")
  tab.type("Size in liters", "4000")
  tab.type("Phone", "ask next door")
  tab.click("Save")
  expect problems(tab) == ["Enter one number, such as 77 123 45 67."]

  tab.type("Phone", "")
  tab.type(css("[name=day]"), "2027-06-01")
  tab.click("Save")
  expect problems(tab) == ["A visit can't be in the future."]

  tab.press("escape")
  expect tab.is_visible("5 customers, 5 tanks") and tab.is_disabled("Undo")
}

test "a customer can move to a neighborhood that's suggested" {
  tab = open_with(small_book(), page_of(awa))
  tab.click("Change customer")
  tab.type("Neighborhood", "pik")
  tab.click(role(:option, "Pikine"))
  tab.click("Save")
  tab.click("Calls")
  expect tab.texts(css("[aria-label=Pikine] .name")) == ["Cheikh", "Awa"]
}

test "a neighborhood's spelling can be corrected" {
  tab = open_with(small_book(), page_of(emma))
  tab.click("Change customer")
  tab.type("Neighborhood", "NGor")
  tab.click("Save")
  expect tab.texts(css("main > header hgroup")) == ["Emma NGor"]
}

test "a removed customer can be brought back, with their history" {
  tab = open_with(small_book(), page_of(awa))
  tab.click("Change customer")
  tab.click("Remove customer")
  expect tab.is_visible("That takes 4 visits out of the book too.")
  tab.click("Remove")
  expect tab.is_visible("4 customers, 4 tanks") and not tab.is_visible("Own history")
  tab.click("Undo")
  expect tab.is_visible("5 customers, 5 tanks") and tab.is_visible("Own history")
}

test "a customer can have a second tank, or none" {
  tab = open_with(small_book(), page_of(emma))
  tab.click("Add tank")
  tab.type("Label", "shop")
  tab.type("Kind of tank", "Pit latrine")
  fill_tank(tab, "1000", "4")
  tab.click("Save")
  expect tab.texts(css(".tank h2")) == ["Septic tank", "Pit latrine: shop"]

  for title in ["Emma", "Emma (shop)"] {
    tab.click("Change the tank of {title}")
    tab.click("Remove tank")
  }

  expect tab.is_visible("This customer has no tank yet.")
  tab.click("Customers")
  expect tab.is_visible("5 customers, 4 tanks") and tab.is_visible("No tank")
}

test "a tank that turns out to be larger keeps its history, and is full later" {
  tab = open_with(small_book(), page_of(awa))
  tab.click("Change the tank of Awa")
  tab.type("Size in liters", "4000")
  tab.click("Save")
  expect tab.texts(css(".when-full")) == ["Full in 21 days Own history"]
}

test "a tank with a history is only removed once that's confirmed" {
  tab = open_with(small_book(), page_of(binta))
  tab.click("Change the tank of Binta")
  tab.click("Remove tank")
  tab.press("escape")
  expect tab.count(css(".tank")) == 1
  tab.click("Remove tank")
  tab.click("Remove")
  expect tab.count(css(".tank")) == 0 and tab.count(css("dialog")) == 0
}

test "a form that was left open doesn't undo another tab's change" {
  office = open_with(small_book(), page_of(awa))
  yard = open_tab(page_of(awa))
  for tab in [office, yard] { tab.click("Change customer") }
  office.type("Name", "Awa Diop")
  yard.type("Neighborhood", "Ouakam")
  yard.type("Directions", "Blue gate")
  yard.click("Save")
  wait(1s)
  office.click("Save")
  expect office.texts(css("main > header hgroup")) == ["Awa Diop Ouakam · Blue gate"]
}
