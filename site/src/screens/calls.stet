// The first screen: whom to call next, and then each neighborhood's calls and loads.
import icons { Icon }
import locale
import ../layout { Layout }
import ../parts/answers { AnswerButtons }
import ../parts/booking_badge { BookingBadge }
import ../parts/call_row { CallRow }
import ../parts/forecast { Gauge, ReachWarning, WhenFull }
import ../parts/load_card { LoadCard }
import ../parts/phone { CallLink, TextLink }
import ../rules/book { Customer }
import ../rules/call_list { CallList, Round }
import ../rules/diary { Day }
import ../rules/forecasts { Forecast }
import ../rules/seasons { Season }
import ../rules/standings
import ../store
import ../words

table Horizon | days: Size {
  week        | 7
  fortnight   | 14
  month       | 30
}

// It's kept here, and not in the view, so that it lasts through a look at a customer.
var horizon = Horizon.fortnight

pub view Calls() at "/" in Layout {
  live list = call_list.of(store.all_forecasts, store.book.trucks, store.today, @horizon.days)

  <title>"Calls · Septic Round"</title>
  <header>
    <hgroup>
      <h1>"Whom to call"</h1>
      <p>"{locale.date(store.today, :full)} · {Season.on(store.today).name} season"</p>
    </hgroup>
    <div class="row">
      <span class="muted" id="within">"Full within"</span>
      <div class="segmented" role="group" aria-labelledby="within">
        for choice in Horizon.all {
          <button aria-pressed={choice == @horizon} on.click={@horizon = choice}>
            "{choice.days} days"
          </button>
        }
      </div>
    </div>
  </header>
  for day in store.diary.days { <NoRoomWarning day={day}/> }
  if store.book.customers.is_empty() {
    <FirstSteps/>
  } else if @list.rounds.is_empty() {
    <div class="empty">
      <h2>"Nobody to call"</h2>
      <p>"No tank needs a call in the next {@horizon.days} days."</p>
    </div>
  } else {
    <div class="overview">
      if @list.next(store.today) is some(found) { <NextCall found={found}/> } else { <AllTried/> }
      <Totals list={@list}/>
    </div>
  }
  for round in @list.rounds key round.neighborhood { <RoundCard round={round}/> }
  <SetAside title="Not yet" households={@list.put_off}>
    "They asked to wait, and go back on the list a week after the call."
  </SetAside>
  <SetAside title="No date yet" households={@list.undated}>
    "Ask when the tank was last emptied, and record that as a visit by another truck."
  </SetAside>
  <FormerCustomers/>
}

view NoRoomWarning(day: Day) {
  live names = day.stranded().map(it => it.title())

  if not @names.is_empty() {
    <p class="alert danger" role="alert">
      <span>
        "No room on {words.day(day.date, store.today)} for {locale.list(@names)}. "
        <a href="/diary">"See the Diary"</a>
      </span>
    </p>
  }
}

view FirstSteps() {
  <div class="empty">
    <h2>"Your book is ready"</h2>
    <p>
      "Write down your trucks and your customers. Those whose tanks are nearly full will show up here."
    </p>
    <div class="row">
      if store.book.trucks.is_empty() { <a class="button" href="/trucks">"Add a truck"</a> }
      <a class="button primary" href="/customers">"Add a customer"</a>
    </div>
  </div>
}

view NextCall(found: Forecast) {
  <section class="next" aria-label="Call next">
    <Gauge forecast={found}/>
    <div class="who">
      <p class="eyebrow">"Call next · {found.contact.neighborhood}"</p>
      <h2><a href="/customers/{found.customer_id}">{found.title()}</a></h2>
      <WhenFull forecast={found}/>
      <BookingBadge tank={found.tank}/>
      <ReachWarning tank={found.tank}/>
    </div>
    <div class="row actions">
      <CallLink contact={found.contact} is_primary={true}/>
      <TextLink contact={found.contact}/>
      <div class="end"><AnswerButtons found={found}/></div>
    </div>
  </section>
}

view AllTried() {
  <section class="next" aria-label="Call next">
    <Icon name={icons.circle_check_big} class="done"/>
    <div class="who">
      <h2>"That's everyone for today"</h2>
      <p class="muted">"Anyone who didn't answer comes up again tomorrow."</p>
    </div>
  </section>
}

view Totals(list: CallList) {
  live calls = list.calls()
  live loads = list.rounds.flat_map(round => round.loads)
  live booked = @calls.count(it => standings.of(it.tank, store.today).counts_as_booked())

  <dl class="totals">
    <div><dt>"To call"</dt><dd>{@calls.size - @booked}</dd></div>
    <div><dt>"Booked"</dt><dd>{@booked}</dd></div>
    <div><dt>"Loads"</dt><dd>{@loads.size}</dd></div>
    <div><dt>"To haul"</dt><dd>{words.liters(@loads.sum(load => load.liters()))}</dd></div>
  </dl>
}

view RoundCard(round: Round) {
  <section class="round card" aria-label={round.neighborhood}>
    <h2>
      "{round.neighborhood} "
      <small class="muted">
        "{round.calls.size.with_noun("tank", "tanks")}, {round.loads.size.with_noun("load", "loads")}"
      </small>
    </h2>
    <ul class="calls">
      for found in round.calls key found.tank.id {
        <CallRow found={found}><Placing found={found} round={round}/></CallRow>
      }
    </ul>
    <div class="loads">
      for i, load in round.loads key i {
        <LoadCard load={load} number={i + 1} calls={round.calls}/>
      }
    </div>
  </section>
}

// Which loads a tank is in, or why it's in none.
view Placing(found: Forecast, round: Round) {
  live numbers = round.loads_with(found.tank.id).map(place => "{place + 1}")

  "{words.liters(found.tank.size)} · {found.tank.hose} m of hose · "
  if found.tank.is_booked_ahead(store.today) {
    "In the Diary " <ReachWarning tank={found.tank}/>
  } else if @numbers.is_empty() {
    <ReachWarning tank={found.tank}/>
  } else if @numbers.size == 1 {
    "Load {@numbers[0]}"
  } else {
    "Loads {locale.list(@numbers)}"
  }
}

// Households that aren't in any round. The children say why.
view SetAside(title: Str, households: [Forecast], children: view()) {
  if not households.is_empty() {
    <section class="aside" aria-label={title}>
      <h2>{title}</h2>
      <p class="muted">children()</p>
      <ul class="calls">
        for found in households key found.tank.id {
          <CallRow found={found}>{found.contact.neighborhood}</CallRow>
        }
      </ul>
    </section>
  }
}

view FormerCustomers() {
  live former = by_name(store.book.customers.filter(it => it.is_former))

  if not @former.is_empty() {
    <details class="former">
      <summary>"Former customers ({@former.size.with_commas()})"</summary>
      <ul>
        for customer in @former {
          <li><a href="/customers/{customer.id}">{customer.contact.name}</a></li>
        }
      </ul>
    </details>
  }
}

fn by_name(take customers: List<Customer>) -> List<Customer> {
  locale.sort_by(edit customers, it => it.contact.name)
  customers
}
