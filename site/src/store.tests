import json
import test_tabs { BrowserTab, css, open_tab, wait }
import ./books { awa, customer_in, page_of, small_book }
import ./steps { left_empty, open_with }

with test_tabs

fn saved_book(tab: BrowserTab) -> Book {
  backup.read_book(tab.stored(:unsent, "book") else "") else panic("the book was saved")
}

// A tab that's frozen in the background doesn't hear of what another saves.
fn rename_awa_elsewhere(tab: BrowserTab, name: Str, is_heard: Bool) {
  var changed = saved_book(tab)
  customer_in(edit changed, awa).contact.name = name
  tab.hide()
  tab.store(:unsent, "book", json.encode(changed), is_heard: is_heard)
  tab.show()
}

test "Undo doesn't erase what was saved while this tab was frozen" {
  tab = open_with(small_book(), "/trucks")
  tab.click("Working: Big")
  rename_awa_elsewhere(tab, "Awa Diop", is_heard: false)
  tab.click("Undo")
  expect customer_in(saved_book(tab), awa).contact.name == "Awa Diop"
  expect tab.is_visible("Another tab has changed the book, so nothing was undone.")
}

test "nor does undoing a change that was made afterward" {
  tab = open_with(small_book(), "/trucks")
  rename_awa_elsewhere(tab, "Awa Diop", is_heard: false)
  tab.click("Working: Big")
  tab.click("Undo")
  expect customer_in(saved_book(tab), awa).contact.name == "Awa Diop"
  expect tab.is_checked("Working: Big")
}

test "a change that couldn't be saved can be undone" {
  tab = open_with(small_book(), "/trucks")
  tab.set_storage_full(true)
  for truck in ["Big", "Small"] { tab.click("Working: {truck}") }
  tab.click("Undo")
  expect tab.is_checked("Working: Small") and not tab.is_checked("Working: Big")
}

test "the date is right as soon as the page is looked at again" {
  // A sleeping phone stops a page's timers, so they mustn't be waited for.
  tab = open_tab("/")
  wait(15h - 20s)
  tab.reload()
  expect tab.is_visible("Monday, March 1, 2027 · dry season")
  tab.hide()
  wait(30s)
  tab.show()
  tab.click("Record visit to Awa Diop")
  expect tab.value("Date") == "2027-03-02"
}

type Step = change_here | refuse_here | undo | change_elsewhere(is_heard: Bool)

test "however two tabs take turns, Undo only takes back this tab's changes" (steps: List<Step>) {
  tab = open_with(small_book(), page_of(awa))
  var name = "Awa"
  for i, step in steps[..min(steps.size, 8)] {
    match step {
      :change_here => {
        tab.click("Change the tank of {shown_name(tab)}")
        tab.type("Size in liters", "{5000 + i}")
        tab.click("Save")
      }
      :refuse_here => {
        tab.click("Record visit to {shown_name(tab)}")
        tab.click(left_empty)
        tab.click("Save")
        tab.click("Cancel")
      }
      :undo => if not tab.is_disabled("Undo") { tab.click("Undo") }
      :change_elsewhere(is_heard) => {
        name = "Awa {i}"
        rename_awa_elsewhere(tab, name, is_heard)
      }
    }

    expect customer_in(saved_book(tab), awa).contact.name == name
  }
}

fn shown_name(tab: BrowserTab) -> Text { tab.texts(css("h1"))[0] }
