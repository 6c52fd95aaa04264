// Noting how a phone call went.
import icons { Icon }
import widgets/menus
import ../forms/booking_form { BookingForm, cancel_booking }
import ../rules/forecasts { Forecast }
import ../rules/tanks { Answer, Call }
import ../store

// None takes the last answer back.
fn note(found: Forecast, answer: Answer?) {
  call = answer.map(it => Call { day: store.today, answer: it })
  id = found.tank.id
  store.change(
    "{found.title()}: {answer?.label else "Not called"}",
    book => book.set_call(id, call),
  )
}

// Answering brings up the next household under the same buttons, so a double press is ignored.
action note_and_pause(found: Forecast, answer: Answer) {
  skip if running

  note(found, answer)
  await sleep(600ms)
}

pub view AnswerButtons(found: Forecast) {
  // The form stays with its own household, even if another comes up meanwhile.
  var to_book: Forecast? = none

  <div class="row answers" role="group" aria-label="How the call went">
    for answer in Answer.all {
      <button
        on.click={if answer == :booked { @to_book = found } else { note_and_pause(found, answer) }}
      >
        <AnswerIcon answer={answer}/>{answer.label}
      </button>
    }
  </div>
  if @to_book is some(opened) {
    <BookingForm opened={opened} on.close={@to_book = none}/>
  }
}

pub view AnswerMenu(found: Forecast) {
  var is_booking = false
  live is_booked = found.tank.open_booking(store.today) is not none
  live said = found.tank.answer(store.today)
  live current = if @is_booked and @said != :no_answer { some(Answer.booked) } else { @said }

  <menus.Menu
    class="ghost answer"
    data-answer={@current}
    aria-label="Answer from {found.title()}: {@current?.label else "Not called"}"
  >
    view label() {
      if @current is some(answer) { <AnswerIcon answer={answer}/> }
      {@current?.label else "Not called"}
      <Icon name={icons.chevron_down}/>
    }
    for answer in Answer.all {
      <menus.RadioItem
        checked={@current == answer}
        on.click={if answer == :booked { @is_booking = true } else { note(found, answer) }}
      >
        {answer.label}
      </menus.RadioItem>
    }
    if not @is_booked or @current == :no_answer {
      <menus.RadioItem checked={@current is none} on.click={note(found, none)}>
        "Not called"
      </menus.RadioItem>
    }
    if @is_booked {
      <menus.MenuItem on.click={@is_booking = true}>"Move booking"</menus.MenuItem>
      <menus.MenuItem on.click={cancel_booking(found)}>"Cancel booking"</menus.MenuItem>
    }
  </menus.Menu>
  if @is_booking {
    <BookingForm opened={found} on.close={@is_booking = false}/>
  }
}

view AnswerIcon(answer: Answer) {
  match answer {
    :booked => <Icon name={icons.calendar_check}/>
    :no_answer => <Icon name={icons.phone_missed}/>
    :not_yet => <Icon name={icons.clock}/>
  }
}
