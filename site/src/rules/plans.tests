// How the rules' tests get a book's Diary, and write out its loads.
import time { Date }
import ./book { Book }
import ./diary { Diary }
import ./forecasts
import ./loads { Stop }
import ./samples { march }
import ./trucks { Truck }

pub fn diary_for(saved: Book, today: Date = march(1)) -> Diary {
  diary.of(forecasts.of(saved, today), saved.trucks, saved.plan, today)
}

// Writes each of that day's loads as "Big: Awa 3000, Binta 3000", and then each job with no room.
pub fn planned(saved: Book, on: Date = march(1), today: Date = march(1)) -> List<Text> {
  days = diary_for(saved, today: today).days
  day = days.first_where(it => it.date == on) else return []
  loads = day.plan.trips.map(trip => {
    stops = trip.load.stops.map(it => "{day.household(it.tank).title()} {it.liters}")
    "{trip.load.truck.name}: {stops.join(", ")}"
  })

  loads + day.plan.no_room.map(job => "No room: {day.household(job.tank).title()}")
}

// Writes a load whose tanks have only their ids, as "Big 1:4000 2:3000".
pub fn written(truck: Truck, stops: [Stop]) -> Text {
  "{truck.name} {stops.map(it => "{it.tank}:{it.liters}").join(" ")}"
}
