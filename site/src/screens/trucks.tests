import test_tabs { BrowserTab, css }
import ../books { cheikh, page_of, small_book }
import ../steps { open_with }

with test_tabs

fn loads(tab: BrowserTab) -> List<Text> {
  tab.click("Calls")
  tab.texts(css(".load figcaption"))
}

test "each truck shows how many tanks its hose reaches" {
  tab = open_with(small_book(), "/trucks")
  expect tab.texts(css(".truck dd"))
    == ["8,000 L", "20 m", "4", "4 of 5", "4,000 L", "40 m", "4", "5 of 5"]
}

test "the loads are planned again when a truck goes off the road" {
  tab = open_with(small_book(), "/trucks")
  tab.click("Working: Big")

  // Saving its details doesn't put it back on the road.
  tab.click("Change Big")
  tab.click("Save")
  expect loads(tab) == ["Load 1 Small", "Load 1 Small", "Load 2 Small"]
}

test "a new truck that's just big enough takes the load" {
  tab = open_with(small_book(), "/trucks")
  tab.click("Add truck")
  tab.type("Name", "Middle")
  tab.type("Capacity in liters", "6")
  tab.type("Hose in meters", "10")
  tab.click("Save")
  expect tab.is_visible("Enter a capacity from 500 to 50,000 liters.")
  tab.type("Capacity in liters", "6500")
  tab.click("Save")
  expect loads(tab) == ["Load 1 Small", "Load 1 Middle"]
}

test "a shortened hose loses the tank that it no longer reaches" {
  tab = open_with(small_book(), "/trucks")
  tab.click("Change Small")
  tab.type("Hose in meters", "39")
  tab.click("Save")
  expect loads(tab) == ["Load 1 Big"]
}

test "a removed truck's visits stay in the book, and can still be corrected" {
  tab = open_with(small_book(), "/trucks")
  tab.click("Change Big")
  tab.click("Remove truck")
  tab.visit(page_of(cheikh))
  tab.click("Change the visit of Jan 1, 2027")
  tab.type(css("[name=liters]"), "2400")
  tab.click("Save")
  expect tab.texts(css("tbody tr")) == ["Jan 1, 2027 A former truck 2,400 L Left empty"]
}

test "a truck makes 4 trips a day until that's changed, to anything from 1 to 12" {
  trips = each("1", "12")
  tab = open_with(small_book(), "/trucks")
  tab.click("Change Big")
  expect tab.value("Trips a day") == "4"
  for wrong in ["0", "13"] {
    tab.type("Trips a day", wrong)
    tab.click("Save")
    expect tab.is_visible("Enter from 1 to 12 trips.")
  }

  tab.type("Trips a day", trips)
  tab.click("Save")
  tab.click("Working: Big")
  tab.reload()
  expect tab.texts(css(".truck:first-child dd")) == ["8,000 L", "20 m", trips, "4 of 5"]
}
