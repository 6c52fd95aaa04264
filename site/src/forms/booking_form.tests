import test_tabs { BrowserTab, css }
import ../books {
  awa, big, binta, cheikh, demba, diary_book, emma, fatou, page_of, small, truck_in,
}
import ../rules/samples { emptied, march, partly_emptied }
import ../steps { open_with, save_day }

with test_tabs

fn badge(tab: BrowserTab) -> List<Text> { tab.texts(css(".booking")) }

fn warned(tab: BrowserTab) -> List<Text> { tab.texts(css("dialog .alert")) }

const day_is_full =
  "There's no room that day. The working trucks that reach it have too few trips left."

test "a tank that isn't due is booked from its page, moved and canceled, and each can be undone" {
  tab = open_with(diary_book(), page_of(emma))
  tab.click("Book Emma")
  save_day(tab, "2027-03-01")
  tab.click("Move or cancel Emma")
  expect tab.value("Day") == "2027-03-01"
  save_day(tab, "2027-04-30")
  tab.click("Move or cancel Emma")
  tab.click("Cancel booking")
  expect badge(tab).is_empty()
  tab.click("Undo")
  expect badge(tab) == ["Booked for Fri, Apr 30"]
  tab.click("Undo")
  expect badge(tab) == ["Booked for Mon, Mar 1"]
  tab.click("Undo")
  expect badge(tab).is_empty()
}

test "a day that's blank, past or over 60 days ahead is refused" {
  tab = open_with(diary_book(), page_of(emma))
  tab.click("Book Emma")
  save_day(tab, each("", "2027-02-28", "2027-05-01"))
  expect tab.count(css(".field-error")) == 1 and tab.is_disabled("Undo")
}

test "the form opens on the suggested day, and warns of one after the full date" {
  tab = open_with(diary_book([awa]), page_of(binta))
  tab.click("Book Binta")
  expect tab.value("Day") == "2027-03-04"
  tab.type("Day", "2027-03-11")
  expect warned(tab).is_empty()
  tab.click("Thu, Mar 4")
  expect tab.value("Day") == "2027-03-04"
  tab.type("Day", "2027-03-12")
  expect warned(tab) == ["That's after the tank's full date, Mar 11."]
  tab.click("Save")
  tab.reload()
  expect badge(tab) == ["Booked for Fri, Mar 12"]
}

test "a day with no room is warned of, and can be booked anyway" {
  tab = open_with(diary_book([awa, binta, demba]), page_of(cheikh))
  tab.click("Book Cheikh")
  expect warned(tab).is_empty()
  tab.type("Day", "2027-03-04")
  expect warned(tab) == [day_is_full, "That's after the tank's full date, Mar 3."]
  tab.click("Save")
  expect badge(tab) == ["Booked for Thu, Mar 4"]
  tab.click("Move or cancel Cheikh")
  expect warned(tab)[0] == day_is_full
}

test "a booking that has its place isn't warned that the day is full" {
  var saved = diary_book([awa, binta, cheikh])
  truck_in(edit saved, big).is_working = false
  tab = open_with(saved, page_of(awa))
  tab.click("Move or cancel Awa")
  expect tab.value("Day") == "2027-03-04" and warned(tab).is_empty()
}

test "no day is suggested for a tank that no truck reaches" {
  var saved = diary_book()
  truck_in(edit saved, small).is_working = false
  tab = open_with(saved, page_of(cheikh))
  tab.click("Book Cheikh")
  expect tab.value("Day") == "" and tab.is_visible("None of the next 60 days has room for it.")
  tab.type("Day", "2027-03-02")
  expect warned(tab) == ["There's no room that day. No working truck reaches it."]
}

test "a job isn't done twice in a day, and stays in sight if its visit is removed" {
  var saved = diary_book()
  saved.save_visit(emma, emptied("2027-03-01", 4000), march(1))
  tab = open_with(saved, page_of(emma))
  tab.click("Book Emma")
  tab.type("Day", "2027-03-01")
  expect warned(tab)
    == ["A visit is already recorded for that day, so the job will be marked done."]
  tab.click("Save")
  tab.click("Book Emma")
  save_day(tab, "2027-03-01")
  expect tab.is_visible("Today's job at this tank is done. Choose a later day.")
  save_day(tab, "2027-03-20")
  tab.reload()
  tab.click("Change the visit of Mar 1, 2027")
  tab.click("Remove visit")
  expect badge(tab) == [
    "Booked for Sat, Mar 20 It was booked for Mon, Mar 1 before, and no visit has settled that.",
  ]
}

test "a partial emptying that's already recorded isn't promised to finish the job" {
  var saved = diary_book()
  saved.save_visit(fatou, partly_emptied("2027-03-01", 8000), march(1))
  tab = open_with(saved, page_of(fatou))
  tab.click("Book Fatou")
  tab.type("Day", "2027-03-01")
  expect tab.has_text(css("dialog .alert"), "will be marked done, unless it takes more trips.")
  tab.click("Save")
  tab.click("Diary")
  expect tab.texts(css("[aria-label=Big] .title")) == ["Fatou 1 of 3 trips made"]
}

test "removing a booked tank or its customer asks first" {
  (change, remove) =
    each(("Change customer", "Remove customer"), ("Change the tank of Emma", "Remove tank"))
  tab = open_with(diary_book([emma]), page_of(emma))
  tab.click(change)
  tab.click(remove)
  expect tab.is_visible("That takes 1 booking out of the book too.")
}
