// Noting how a phone call went.
import icons { Icon }
import widgets/menus
import ../forms/booking_form { BookingForm, cancel_booking }
import ../rules/forecasts { Forecast }
import ../rules/standings { Standing }
import ../rules/tanks { Answer, Call }
import ../store

// What the buttons and the menu offer. `book` notes no answer, and opens the booking form.
table Choice | label: Str  | answer: Answer? {
  book       | "Booked"    | none
  no_answer  | "No answer" | :no_answer
  not_yet    | "Not yet"   | :not_yet
}

// The choice that a menu has ticked, and is labeled with.
fn ticked_for(standing: Standing) -> Choice? {
  match standing {
    :not_called => none
    :no_answer => :no_answer
    :not_yet => :not_yet
    :needs_a_day => :book
    :booked(_, answer) | :missed(_, answer) => if answer == :no_answer { :no_answer } else { :book }
  }
}

fn label_of(choice: Choice?) -> Str { choice?.label else "Not called" }

// None takes the last answer back.
fn note(found: Forecast, choice: Choice?) {
  call = (choice?.answer).map(answer => Call { day: store.today, answer })
  id = found.tank.id
  store.change("{found.title()}: {label_of(choice)}", it => it.set_call(id, call))
}

// Answering brings up the next household under the same buttons, so a double press is ignored.
action note_and_pause(found: Forecast, choice: Choice) {
  skip if running

  note(found, choice)
  await sleep(600ms)
}

pub view AnswerButtons(found: Forecast) {
  // The form stays with its own household, even if another comes up meanwhile.
  var to_book: Forecast? = none

  <div class="row answers" role="group" aria-label="How the call went">
    for choice in Choice.all {
      <button
        on.click={if choice == :book { @to_book = found } else { note_and_pause(found, choice) }}
      >
        <ChoiceIcon choice={choice}/>{choice.label}
      </button>
    }
  </div>
  if @to_book is some(opened) {
    <BookingForm opened={opened} on.close={@to_book = none}/>
  }
}

pub view AnswerMenu(found: Forecast) {
  var is_booking = false
  live standing = standings.of(found.tank, store.today)
  live ticked = ticked_for(@standing)

  <menus.Menu
    class="ghost answer"
    data-answer={@ticked}
    aria-label="Answer from {found.title()}: {label_of(@ticked)}"
  >
    view label() {
      if @ticked is some(choice) { <ChoiceIcon choice={choice}/> }
      {label_of(@ticked)}
      <Icon name={icons.chevron_down}/>
    }
    for choice in Choice.all {
      <menus.RadioItem
        checked={@ticked == choice}
        on.click={if choice == :book { @is_booking = true } else { note(found, choice) }}
      >
        {choice.label}
      </menus.RadioItem>
    }
    if not @standing.has_booking() or @ticked == :no_answer {
      <menus.RadioItem checked={@ticked is none} on.click={note(found, none)}>
        {label_of(none)}
      </menus.RadioItem>
    }
    if @standing.has_booking() {
      <menus.MenuItem on.click={@is_booking = true}>"Move booking"</menus.MenuItem>
      <menus.MenuItem on.click={cancel_booking(found)}>"Cancel booking"</menus.MenuItem>
    }
  </menus.Menu>
  if @is_booking {
    <BookingForm opened={found} on.close={@is_booking = false}/>
  }
}

view ChoiceIcon(choice: Choice) {
  match choice {
    :book => <Icon name={icons.calendar_check}/>
    :no_answer => <Icon name={icons.phone_missed}/>
    :not_yet => <Icon name={icons.clock}/>
  }
}
