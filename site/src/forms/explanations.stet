// The words for each of the book's refusals.
import calls { CallError }
import ../rules/bookings
import ../rules/refusals { Refusal }
import ../rules/visit_checks
import ../words

// Puts a refusal into words, at the field that it's about.
pub fn explain(refusal: Refusal) -> CallError {
  match refusal {
    :gone => calls.invalid("This has been removed from the book, perhaps in another tab.")
    :faulty(:long_ago) => calls.invalid("A visit can't be from before 2000.", field: "day")
    :faulty(:future_day) => calls.invalid("A visit can't be in the future.", field: "day")
    :faulty(:no_volume) =>
      calls.invalid("Enter how many liters your truck removed.", field: "liters")
    :faulty(:too_little) => calls.invalid(
      "Enter at least {visit_checks.least_liters} liters. One cubic meter is 1,000 liters.",
      field: "liters",
    )
    :more_than_tank(size) => calls.invalid(
      "This tank only holds {words.liters(size)}. If it's really larger, change its size first.",
      field: "liters",
    )
    :faulty(:already_emptied) =>
      calls.invalid("The book already has it left empty on that day.", field: "day")
    :unbookable_day => calls.invalid(
      "Choose a day from today to {bookings.most_days_ahead} days ahead.",
      field: "day",
    )
    :already_visited =>
      calls.invalid("Today's job at this tank is done. Choose a later day.", field: "day")
    :former_customer => calls.invalid("This is a former customer. Bring them back to book a day.")
  }
}
