import test_tabs { BrowserTab, css }
import ../books { diary_book, fatou, page_of, tank_in }
import ../steps { left_empty, open_with, problems }

with test_tabs

table Liters | address: Text  | button: Str                | name: Str  | shown: Str {
  removed    | page_of(fatou) | "Record visit to Fatou"    | "liters"   | "tbody tr"
  tank_size  | page_of(fatou) | "Change the tank of Fatou" | "size"     | ".tank hgroup"
  capacity   | "/trucks"      | "Change Big"               | "capacity" | ".truck:first-child dl"
}

// Opens the field's form, and fills in all the rest.
fn Liters.open(self) -> BrowserTab {
  var saved = diary_book()
  tank_in(edit saved, fatou).size = 100_000
  tab = open_with(saved, @address)
  tab.click(@button)
  if self == :removed { tab.click(left_empty) }
  tab
}

fn Liters.save(self, tab: BrowserTab, typed: Str) {
  tab.type(css("[name={@name}]"), typed)
  tab.click("Save")
}

test "each field for liters takes thousands that are set off by a space or a comma" {
  field = each(Liters.removed, :tank_size, :capacity)
  tab = field.open()
  for typed in ["3 00", "30 00"] {
    field.save(tab, typed)
    expect problems(tab) == ["Enter a whole number."]
  }

  field.save(tab, each("3 000", "3\u{a0}000", "3\u{202f}000", "3,000"))
  expect problems(tab).is_empty() and tab.has_text(css(field.shown), "3,000 L")
}

type Amount = Int where 1000 <= it <= 50_000
type Digits = Int where 1 <= it <= 3

table Space | text: Str {
  plain     | " "
  no_break  | "\u{a0}"
  narrow    | "\u{202f}"
}

test "any amount with a space in it is saved as it was meant if that sets off thousands, or refused" (
  field: Liters,
  amount: Amount,
  space: Space,
  digits_after: Digits,
) {
  set_time_limit(180s)
  unit = 10.pow(digits_after)
  tab = field.open()
  field.save(tab, "{amount / unit}{space.text}{(amount % unit).zero_pad(digits_after)}")
  if digits_after == 3 {
    expect problems(tab).is_empty()
    expect tab.texts(css(field.shown))[0].contains(" {amount.with_commas()} L")
  } else {
    expect problems(tab) == ["Enter a whole number."] and tab.is_disabled("Undo")
  }
}

test "only whole groups of three digits are joined" {
  expect without_thousands_spaces(" 100\u{2009}000 ") == "100000"
  expect without_thousands_spaces("1 000 000") == "1000000"
  for typed in ["", "3000", "3000 000", "3 0000", "3  000", "3 00a", "- 000", "3 000 L"] {
    expect without_thousands_spaces(typed) is none
  }
}

test "what's saved is what the field holds last, and not an earlier entry with a space" {
  field = each(Liters.removed, :tank_size, :capacity)
  tab = field.open()
  tab.type(css("[name={field.name}]"), "3 000")
  tab.press("tab")
  expect tab.value(css("[name={field.name}]")) == "3000"
  field.save(tab, "2500")
  expect tab.has_text(css(field.shown), "2,500 L")
}

test "an entry with a space is saved by Enter too" {
  field = each(Liters.removed, :tank_size, :capacity)
  tab = field.open()
  tab.type(css("[name={field.name}]"), "12 500")
  tab.press("enter")
  expect tab.has_text(css(field.shown), "12,500 L")
}
