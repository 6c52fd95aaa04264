import ../books { small_book }
import ./book { Book }
import ./samples { date }
import ./tanks { Answer, Call }

const today = date("2027-03-01")

fn list_for(saved: Book, days_ahead: Size) -> CallList {
  of(forecasts.of(saved, today), saved.trucks, today, days_ahead)
}

fn names(found: [Forecast]) -> Text { found.map(it => it.contact.name).join(" ") }

fn rounds(list: CallList) -> List<Text> {
  list.rounds.map(round => "{round.neighborhood}: {names(round.calls)}")
}

fn after_call(tank_id: Int, day: Str, answer: Answer) -> CallList {
  var saved = small_book()
  saved.set_call(tank_id, Call { day: date(day), answer })
  list_for(saved, 14)
}

test "neighborhoods, and the calls in each, come most urgent first" {
  list = list_for(small_book(), 16)
  expect rounds(list) == ["Pikine: Cheikh Demba", "Yoff: Binta Awa"]
  expect names(list.undated) == "Emma"
  expect list.next(today)?.contact.name == "Cheikh"
}

test "the list looks ahead to the day" {
  expect rounds(list_for(small_book(), 6)) == ["Pikine: Cheikh"]
  expect rounds(list_for(small_book(), 7)) == ["Pikine: Cheikh", "Yoff: Binta"]
}

test "two spellings of a neighborhood make one round" {
  var saved = small_book()
  saved.customers[0].contact.neighborhood = "YOFF "
  expect rounds(list_for(saved, 14)) == ["Pikine: Cheikh", "Yoff: Binta Awa"]
}

test "an extra space or a hyphen doesn't split a neighborhood's load" {
  var saved = small_book()
  saved.customers[1].contact.neighborhood = "Grand Yoff"
  for spelling in ["Grand  Yoff", "Grand-Yoff"] {
    saved.customers[0].contact.neighborhood = spelling
    expect rounds(list_for(saved, 14)) == ["Pikine: Cheikh", "Grand Yoff: Binta Awa"]
  }
}

test "tanks that would fit together aren't paired across neighborhoods" {
  var saved = small_book()
  expect list_for(saved, 14).rounds.map(it => it.loads.size) == [1, 1]
  saved.customers[0].contact.neighborhood = "Ngor"
  expect list_for(saved, 14).rounds.map(it => it.loads.size) == [1, 1, 1]
}

test "someone who didn't answer stays on the list, and is next again tomorrow" {
  tried = after_call(31, "2027-03-01", :no_answer)
  expect rounds(tried) == ["Pikine: Cheikh", "Yoff: Binta Awa"]
  expect tried.next(today)?.contact.name == "Binta"
  expect after_call(31, "2027-02-28", :no_answer).next(today)?.contact.name == "Cheikh"
}

test "someone who said not yet is set aside for a week" {
  waiting = after_call(31, "2027-02-23", :not_yet)
  expect rounds(waiting) == ["Yoff: Binta Awa"] and names(waiting.put_off) == "Cheikh"
  expect after_call(31, "2027-02-22", :not_yet).next(today)?.contact.name == "Cheikh"
}

test "a booked tank is listed before it's due, and a forgotten booking lapses" {
  expect rounds(after_call(41, "2027-03-01", :booked))[0] == "Pikine: Cheikh Demba"
  expect after_call(31, "2027-02-23", :booked).next(today)?.contact.name == "Binta"
  expect after_call(31, "2027-02-22", :booked).next(today)?.contact.name == "Cheikh"
}

test "a call dated in the future, by a wrong clock, hides nobody" {
  expect after_call(31, "2031-01-01", :not_yet).next(today)?.contact.name == "Cheikh"
}
