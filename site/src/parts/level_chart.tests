import test_tabs { css }
import ../books { awa, binta, demba, emma, page_of, small_book }
import ../rules/samples { date, partly_emptied }
import ../steps { open_with }

with test_tabs

test "the chart climbs, drops part way at a partial emptying, and goes on to the brim" {
  // It spans 96 days: 59 since January 1, 7 until the tank is full, and 30 more. On day 41 the
  // level drops from 2,050 of 3,000 liters to 1,750, and today it's 2,650.
  tab = open_with(small_book(), page_of(binta))
  expect tab.attribute(css(".past"), "points") == "0.0,100.0 42.7,31.7 42.7,41.7 61.5,11.7"
  expect tab.attribute(css(".future"), "points") == "61.5,11.7 68.8,0.0 100.0,0.0"
  expect (tab.attribute(css(".plot .partial"), "style") else "").contains("top: 41.6")
  expect tab.texts(css(".tick")) == ["Feb 2027", "Mar 2027", "Apr 2027"]
  expect tab.count(css(".rains")) == 0
}

test "the rains are shaded, and a tank with no visits has no chart" {
  tab = open_with(small_book(), page_of(awa))
  expect tab.count(css(".rains")) == 1 and tab.count(css(".plot .visit")) == 4
  tab.visit(page_of(emma))
  expect tab.count(css(".plot")) == 0
}

test "the chart agrees with the gauge once the rates have been raised" {
  // Demba's 6,000-liter tank raised its rates on January 21, and is full again by today.
  var saved = small_book()
  for visit in [partly_emptied("2027-01-21", 1800), partly_emptied("2027-03-01", 4200)] {
    saved.save_visit(demba, visit, date("2027-03-01"))
  }

  tab = open_with(saved, page_of(demba))
  expect tab.texts(css(".gauge")) == ["30%"]
  expect (tab.attribute(css(".past"), "points") else "").ends_with(",70.0")
}
