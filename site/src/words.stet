// How the page puts amounts and dates into words.
import locale
import time { Date }
import ./rules/book { Contact }
import ./rules/day_plan { Reason }
import ./rules/loads { Load }
import ./rules/refusals { Fault }
import ./rules/tanks { Tank }
import ./rules/trucks { Truck }
import ./rules/visit_checks { Mistake }

pub fn liters(amount: Int) -> Text { "{amount.with_commas()} L" }

// An estimate isn't good to the liter. It's rounded up, so that a little never reads as nothing.
pub fn rough_liters(amount: Int) -> Text { liters(amount.ceil_div(10) * 10) }

// The year is left out if it's this one.
pub fn date(day: Date, today: Date) -> Text {
  locale.date(day, if day.year == today.year { :month_and_day } else { :medium })
}

// A day to work on is easier to place by its weekday.
pub fn day(booked: Date, today: Date) -> Text {
  "{locale.date(booked, :short_weekday)}, {date(booked, today)}"
}

pub table no_room(reason: Reason) -> Str {
  :out_of_reach  => "No working truck reaches it."
  :too_large     => "It's more than the working trucks that reach it can haul in a day."
  :no_trips_left => "The working trucks that reach it have too few trips left."
}

pub fn trips_used(count: Int, truck: Truck) -> Text {
  "{count} of {truck.trips.with_noun("trip", "trips")}"
}

pub fn load_title(number: Int, load: Load) -> Text {
  "Load {number}: {load.liters().with_commas()} of {liters(load.truck.capacity)}"
}

pub fn whereabouts(contact: Contact) -> Text {
  if contact.directions.is_empty() { return contact.neighborhood }
  "{contact.neighborhood} · {contact.directions}"
}

// What's to be done at a stop, which may be only a part of the tank.
pub fn work(amount: Int, tank: Tank) -> Text {
  part = if amount < tank.size { " of the tank's {liters(tank.size)}" } else { "" }
  "{liters(amount)}{part} · {tank.hose} m of hose"
}

pub fn when_full(full_on: Date, today: Date) -> Text {
  match time.days_between(today, full_on) {
    0 => "Full today"
    1 => "Full tomorrow"
    days if days < 0 => "Likely full since {date(full_on, today)}"
    days if days <= 30 => "Full in {days} days"
    else => "Full around {date(full_on, today)}"
  }
}

pub fn mistake(found: Mistake) -> Text {
  "The visit to {found.name} on {locale.date(found.day)} {what_is_wrong(found.fault)}"
}

table what_is_wrong(fault: Fault) -> Str {
  :future_day      => "is in the future, unless this device's date is wrong."
  :long_ago        => "is from before 2000."
  :no_volume       => "was by your own truck, but has no liters."
  :too_little      => "removed fewer than 50 liters. One cubic meter is 1,000 liters."
  :already_emptied => "leaves the tank empty a second time that day."
}
