// One household on the call list.
import ../forms/visit_form { RecordVisitButton }
import ../rules/forecasts { Forecast }
import ../rules/standings
import ../store
import ./answers { AnswerMenu }
import ./booking_badge { BookingBadge }
import ./forecast { Gauge, WhenFull }
import ./phone { CallLink }

// The children are a line of small print under the estimate.
pub view CallRow(found: Forecast, children: view()) {
  live is_called = standings.of(found.tank, store.today) != :not_called

  <li class="call">
    <Gauge forecast={found}/>
    <div class="about">
      <a class="name" href="/customers/{found.customer_id}">{found.title()}</a>
      <WhenFull forecast={found}/>
      <BookingBadge tank={found.tank}/>
      <small class="muted">children()</small>
    </div>
    <div class="buttons">
      <CallLink contact={found.contact}/>
      if found.outlook is not none or @is_called { <AnswerMenu found={found}/> }
      <RecordVisitButton found={found} class="ghost record"/>
    </div>
  </li>
}
