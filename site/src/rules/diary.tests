import ../books {
  awa, big, binta, cheikh, customer_in, demba, diary_book, emma, fatou, small, tank_in, truck_in,
}
import ./backup
import ./book { Book }
import ./plans { diary_for, planned }
import ./samples { days_after, emptied, march, partly_emptied }
import ./tanks { Call, Visit }

const today = march(1)

fn suggested(saved: Book, tank_id: Int) -> Date? {
  all = forecasts.of(saved, today)
  found = all.first_where(it => it.tank.id == tank_id) else panic("there's no such tank")
  diary_for(saved).suggest(found, saved.trucks, today)
}

const first_plan: List<Text> = [
  "Big: Awa 3000, Binta 3000",
  "Small: Demba 4000",
  "Small: Demba 2000",
]

test "a day that shares a trip is suggested, up to the day that the tank is full" {
  expect suggested(diary_book(), awa) == march(2)
  expect planned(diary_book([awa]), on: march(4)) == ["Small: Awa 3000"]
  for (awas, bintas) in [(1, 2), (4, 4), (11, 11), (12, 2)] {
    expect suggested(diary_book([awa], day: awas), binta) == march(bintas)
  }
}

test "failing that, the first day with room is suggested, if there's one" {
  var saved = diary_book([awa, binta, demba], day: 2)
  saved.save_booking(fatou, march(3), today)
  expect suggested(saved, cheikh) == march(4)
  truck_in(edit saved, small).is_working = false
  expect suggested(saved, cheikh) is none
}

test "a tank doesn't wait to share a trip with itself, or if it has no full date" {
  expect suggested(diary_book([awa]), awa) == march(2)
  var saved = diary_book([fatou])
  tank_in(edit saved, emma).size = 2000
  expect suggested(saved, emma) == march(2)
}

test "a late booking has no room until an earlier one is canceled" {
  var saved = diary_book([awa, binta, demba, cheikh])
  expect planned(saved, on: march(4)) == first_plan + ["No room: Cheikh"]
  saved.cancel_booking(binta, today)
  expect planned(saved, on: march(4))
    == ["Small: Awa 3000", "Big: Demba 6000", "Small: Cheikh 3000"]
}

test "an early emptying plans its later day again, as a cancellation does" {
  var saved = diary_book([emma, awa, fatou, demba])
  truck_in(edit saved, big).trips = 3
  truck_in(edit saved, small).is_working = false
  expect planned(saved, on: march(4))
    == ["Big: Emma 4000", "Big: Awa 3000", "Big: Demba 6000", "No room: Fatou"]
  if each(true, false) {
    change(edit saved, today, it => it.save_visit(emma, emptied("2027-03-01", 4000), today))
  } else {
    change(edit saved, today, it => it.cancel_booking(emma, today))
  }

  expect planned(saved, on: march(4))
    == ["Big: Awa 3000", "Big: Fatou 8000", "Big: Fatou 6000", "No room: Demba"]
}

test "a large tank takes several trucks, or none" {
  expect planned(diary_book([fatou], day: 5), on: march(5))
    == ["Big: Fatou 8000", "Small: Fatou 4000", "Small: Fatou 2000"]
  expect planned(diary_book([cheikh, fatou, emma], day: 5), on: march(5))
    == ["Small: Cheikh 3000", "Small: Emma 4000", "No room: Fatou"]
}

test "a plan follows the trucks, the tanks and the spelling of a neighborhood" {
  var saved = diary_book([awa, binta, demba])
  truck_in(edit saved, big).is_working = false
  expect planned(saved, on: march(4)) == ["Small: Awa 3000", "Small: Binta 3000", "No room: Demba"]
  truck_in(edit saved, big).is_working = true
  customer_in(edit saved, awa).contact.neighborhood = "YOFF "
  expect planned(saved, on: march(4)) == first_plan
  tank_in(edit saved, awa).size = 1000
  expect planned(saved, on: march(4)) == ["Small: Awa 1000, Binta 3000", "Big: Demba 6000"]
  tank_in(edit saved, demba).hose = 21
  expect planned(saved, on: march(4)) == ["Small: Awa 1000, Binta 3000", "No room: Demba"]
}

test "a booking goes last if it's moved away and back, but not if it's saved as it was" {
  var saved = diary_book([awa, binta, demba])
  saved.save_booking(awa, march(4), today)
  expect planned(saved, on: march(4)) == first_plan
  for day in [5, 4] { saved.save_booking(awa, march(day), today) }
  restored = backup.read_file(backup.write(saved, today)) else panic("every backup can be restored")
  for each_book in [saved, restored.book] {
    expect planned(each_book, on: march(4))
      == ["Small: Binta 3000", "Big: Demba 6000", "Small: Awa 3000"]
  }
}

test "a job that's visited keeps its place, even once the tank is booked again" {
  var saved = diary_book([awa, binta, demba], day: 1)
  saved.save_visit(awa, emptied("2027-03-01", 2800), today)
  saved.save_visit(binta, partly_emptied("2027-03-01", 1000), today)
  saved.save_booking(binta, march(2), today)
  saved.set_call(awa, Call { day: today, answer: :not_yet })
  expect planned(saved) == first_plan and planned(saved, on: march(2)) == ["Small: Binta 3000"]
}

// The rest makes changes at random to a book, and to a plain model of three tanks' bookings.
type Pick = Int where 0 <= it <= 2

type Step =
  | book_for(tank: Pick, days_ahead: Pick)
  | cancel(Pick)
  | not_yet(Pick)
  | no_answer(Pick)
  | visit(tank: Pick, days_ago: Pick, is_left_empty: Bool)
  | next_day

// An early emptying ends it from the day `since`.
data ModelJob { tank: Int, day: Date, since: Date, is_visited: Bool = false }

const picks = [demba, emma, fatou]

fn take_open(edit model: List<ModelJob>, tank: Int) -> ModelJob? {
  model.remove(try model.find_where(it => it.tank == tank and not it.is_visited))
}

fn take_step(step: Step, edit saved: Book, edit model: List<ModelJob>, edit now: Date) {
  match step {
    :book_for(pick, days_ahead) => {
      (tank, day) = (picks[pick], days_after(now, days_ahead))
      if model.first_where(it => it.tank == tank and it.day == day)?.is_visited
          is some(is_visited) {
        if is_visited {
          expect saved.save_booking(tank, day, now) fails Refusal.already_visited
        } else {
          saved.save_booking(tank, day, now)
        }

        return
      }

      saved.save_booking(tank, day, now)
      visits = tank_in(saved, tank).visits
      was_emptied = visits.any(it => it.day == now and it.is_left_empty)
      since =
        take_open(edit model, tank)?.since else days_after(now, if was_emptied { 1 } else { 0 })
      model.push(ModelJob { tank, day, since, is_visited: visits.any(it => it.day == day) })
    }
    :cancel(pick) => {
      saved.cancel_booking(picks[pick], now)
      _ = take_open(edit model, picks[pick])
    }
    :not_yet(pick) => {
      saved.set_call(picks[pick], Call { day: now, answer: :not_yet })
      _ = take_open(edit model, picks[pick])
    }
    :no_answer(pick) => saved.set_call(picks[pick], Call { day: now, answer: :no_answer })
    :visit(pick, days_ago, is_left_empty) => {
      (tank, day) = (picks[pick], days_after(now, -days_ago))
      saved.save_visit(tank, Visit { ..emptied("{day}", 1000), is_left_empty }, now) catch refusal {
        expect refusal == :faulty(:already_emptied)
        return
      }

      model.retain(
        it => it.tank != tank or not (day > it.day or is_left_empty and it.since <= day < it.day)
      )
      for edit job in model {
        if job.tank == tank and job.day == day { job.is_visited = true }
      }
    }
    :next_day => now = days_after(now, 1)
  }
}

test "whatever happens, the Diary has just the bookings that the model has, in its order" (
  steps: List<Step>,
) {
  var saved = diary_book(), model = List<ModelJob>(), now = today
  for step in [0, 1, 2].map(pick => Step.book_for(pick, pick)) + steps {
    take_step(step, edit saved, edit model, edit now)
    diary = diary_for(saved, today: now)
    expect diary.days[0].date == now and diary.days[1..].all(day => not day.booked.is_empty())
    expect diary.days.flat_map(day => day.booked.map(it => (day.date, it.tank.id)))
      == model.filter(it => it.day >= now).sorted_by(it => it.day).map(it => (it.day, it.tank))
    expect diary.missed.map(it => it.tank.id)
      == model.filter(it => it.day < now and not it.is_visited).map(it => it.tank).sorted()
  }

  expect backup.read_file(backup.write(saved, now))?.book == saved
}
