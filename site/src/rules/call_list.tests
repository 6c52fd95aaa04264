import ../books { awa, binta, cheikh, customer_in, demba, diary_book, emma, owner_of, small_book }
import ./book { Book }
import ./example
import ./samples { date, emptied, march }
import ./tanks { Answer, Call }

const today = date("2027-03-01")

fn list_for(saved: Book, days_ahead: Size) -> CallList {
  of(forecasts.of(saved, today), saved.trucks, today, days_ahead)
}

fn names(found: [Forecast]) -> Text { found.map(it => it.contact.name).join(" ") }

fn rounds(list: CallList) -> List<Text> {
  list.rounds.map(round => "{round.neighborhood}: {names(round.calls)}")
}

fn after_call(tank_id: Int, day: Str, answer: Answer) -> CallList {
  var saved = small_book()
  saved.set_call(tank_id, Call { day: date(day), answer })
  list_for(saved, 14)
}

test "neighborhoods, and the calls in each, come most urgent first" {
  list = list_for(small_book(), 16)
  expect rounds(list) == ["Pikine: Cheikh Demba", "Yoff: Binta Awa"]
  expect names(list.undated) == "Emma"
  expect list.next(today)?.contact.name == "Cheikh"
}

test "the list looks ahead to the day" {
  expect rounds(list_for(small_book(), 6)) == ["Pikine: Cheikh"]
  expect rounds(list_for(small_book(), 7)) == ["Pikine: Cheikh", "Yoff: Binta"]
}

test "two spellings of a neighborhood make one round" {
  var saved = small_book()
  customer_in(edit saved, awa).contact.neighborhood = "YOFF "
  expect rounds(list_for(saved, 14)) == ["Pikine: Cheikh", "Yoff: Binta Awa"]
}

test "an extra space or a hyphen doesn't split a neighborhood's load" {
  var saved = small_book()
  customer_in(edit saved, binta).contact.neighborhood = "Grand Yoff"
  for spelling in ["Grand  Yoff", "Grand-Yoff"] {
    customer_in(edit saved, awa).contact.neighborhood = spelling
    expect rounds(list_for(saved, 14)) == ["Pikine: Cheikh", "Grand Yoff: Binta Awa"]
  }
}

test "tanks that would fit together aren't paired across neighborhoods" {
  var saved = small_book()
  expect list_for(saved, 14).rounds.map(it => it.loads.size) == [1, 1]
  customer_in(edit saved, awa).contact.neighborhood = "Ngor"
  expect list_for(saved, 14).rounds.map(it => it.loads.size) == [1, 1, 1]
}

test "someone who didn't answer stays on the list, and is next again tomorrow" {
  tried = after_call(cheikh, "2027-03-01", :no_answer)
  expect rounds(tried) == ["Pikine: Cheikh", "Yoff: Binta Awa"]
  expect tried.next(today)?.contact.name == "Binta"
  expect after_call(cheikh, "2027-02-28", :no_answer).next(today)?.contact.name == "Cheikh"
}

test "someone who said not yet is set aside for a week" {
  waiting = after_call(cheikh, "2027-02-23", :not_yet)
  expect rounds(waiting) == ["Yoff: Binta Awa"] and names(waiting.put_off) == "Cheikh"
  expect after_call(cheikh, "2027-02-22", :not_yet).next(today)?.contact.name == "Cheikh"
}

test "a tank that needs a day is listed before it's due, until that lapses after a week" {
  expect rounds(after_call(demba, "2027-03-01", :needs_a_day))[0] == "Pikine: Cheikh Demba"
  expect after_call(cheikh, "2027-02-23", :needs_a_day).next(today)?.contact.name == "Binta"
  expect after_call(cheikh, "2027-02-22", :needs_a_day).next(today)?.contact.name == "Cheikh"
}

test "a call dated in the future, by a wrong clock, hides nobody" {
  expect after_call(cheikh, "2031-01-01", :not_yet).next(today)?.contact.name == "Cheikh"
}

fn list_on(day: Date, saved: Book) -> CallList {
  of(forecasts.of(saved, day), saved.trucks, day, 7)
}

fn next_on(day: Date, saved: Book) -> Text? { list_on(day, saved).next(day)?.contact.name }

fn in_loads(list: CallList) -> List<Int> {
  list.rounds.flat_map(it => it.loads).flat_map(it => it.stops).map(it => it.tank)
}

test "a booked tank is in its round, due or not, and only in its loads once it's missed" {
  saved = diary_book([cheikh, binta, emma], day: 1)
  list = list_on(march(1), saved)
  expect rounds(list) == ["Pikine: Cheikh", "Yoff: Awa Binta", "Ngor: Emma"]
  expect in_loads(list) == [awa] and next_on(march(1), saved) == "Awa"
  expect in_loads(list_on(march(2), saved)) == [cheikh, awa, binta, emma]
}

test "missed bookings are called first, most urgent first, and once a day" {
  var saved = diary_book([emma, binta, awa], day: 2)
  for (id, name) in [(awa, "Awa"), (binta, "Binta"), (emma, "Emma"), (cheikh, "Cheikh")] {
    expect next_on(march(3), saved) == name
    saved.set_call(id, Call { day: march(3), answer: :no_answer })
  }

  expect next_on(march(4), saved) == "Awa" and next_on(date("2037-01-01"), saved) == "Awa"
}

test "a booking that's reopened isn't hidden by a not yet" {
  var saved = diary_book([emma], day: 1)
  saved.save_visit(emma, emptied("2027-03-01", 4000), today)
  saved.set_call(emma, Call { day: today, answer: :not_yet })
  saved.remove_visit(emma, 102)
  expect next_on(march(2), saved) == "Emma" and list_on(march(2), saved).put_off.is_empty()
}

test "a former customer is nowhere on the list, whether due, missed, put off or undated" {
  var saved = diary_book([binta], day: 1)
  saved.set_call(awa, Call { day: today, answer: :not_yet })
  before = list_on(march(2), saved)
  expect rounds(before) == ["Pikine: Cheikh", "Yoff: Binta"] and names(before.put_off) == "Awa"
  for tank in [awa, binta, cheikh, emma] { saved.set_former(owner_of(tank), true) }
  list = list_on(march(2), saved)
  expect list.rounds.is_empty() and list.put_off.is_empty() and names(list.undated) == "Demba Fatou"
  expect list.next(march(2)) is none
  for tank in [awa, binta, cheikh, emma] { saved.set_former(owner_of(tank), false) }
  expect list_on(march(2), saved) == before
}

test "whoever is marked, the others are listed as before, and no estimate changes" (
  marks: [Bool; 19],
  days_ahead: u8,
) {
  var saved = example.book_on(today)
  before = forecasts.of(saved, today)
  left = before.map(it => it.customer_id).filter(id => marks[id % marks.size])
  for id in left { saved.set_former(id, true) }
  after = forecasts.of(saved, today)
  expect after == before.map(it => Forecast { ..it, is_former: left.has(it.customer_id) })

  others = before.filter(it => not left.has(it.customer_id))
  expect of(after, saved.trucks, today, days_ahead) == of(others, saved.trucks, today, days_ahead)
}
