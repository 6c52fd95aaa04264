// Noting how a phone call went.
import icons { Icon }
import widgets/menus
import ../rules/forecasts { Forecast }
import ../rules/tanks { Answer, Call }
import ../store

// None takes the last answer back.
fn note(found: Forecast, answer: Answer?) {
  call = answer.map(it => Call { day: store.today, answer: it })
  id = found.tank.id
  store.change(
    "{found.title()}: {answer?.label else "Not called"}",
    book => book.set_call(id, call),
  )
}

// Answering brings up the next household under the same buttons, so a double press is ignored.
action note_and_pause(found: Forecast, answer: Answer) {
  skip if running

  note(found, answer)
  await sleep(600ms)
}

pub view AnswerButtons(found: Forecast) {
  <div class="row answers" role="group" aria-label="How the call went">
    for answer in Answer.all {
      <button on.click={note_and_pause(found, answer)}>
        <AnswerIcon answer={answer}/>{answer.label}
      </button>
    }
  </div>
}

pub view AnswerMenu(found: Forecast) {
  live current = found.tank.answer(store.today)

  <menus.Menu
    class="ghost answer"
    data-answer={@current}
    aria-label="Answer from {found.title()}: {@current?.label else "Not called"}"
  >
    view label() {
      if @current is some(answer) { <AnswerIcon answer={answer}/> }
      {@current?.label else "Not called"}
      <Icon name={icons.chevron_down}/>
    }
    for answer in Answer.all {
      <menus.RadioItem checked={@current == answer} on.click={note(found, answer)}>
        {answer.label}
      </menus.RadioItem>
    }
    <menus.RadioItem checked={@current is none} on.click={note(found, none)}>
      "Not called"
    </menus.RadioItem>
  </menus.Menu>
}

view AnswerIcon(answer: Answer) {
  match answer {
    :booked => <Icon name={icons.calendar_check}/>
    :no_answer => <Icon name={icons.phone_missed}/>
    :not_yet => <Icon name={icons.clock}/>
  }
}
