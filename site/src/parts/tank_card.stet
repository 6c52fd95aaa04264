// Everything about one tank: its estimate, the reasons for that, and its visits.
import icons { Icon }
import locale
import ../forms/booking_form { BookButton }
import ../forms/tank_form { TankForm }
import ../forms/visit_form { RecordVisitButton }
import ../rules/estimates { Estimate }
import ../rules/fitting
import ../rules/forecasts { Forecast, Outlook }
import ../rules/tanks { Tank }
import ../store
import ../words
import ./booking_badge { BookingBadge }
import ./forecast { Gauge, ReachWarning, WhenFull }
import ./level_chart { LevelChart }
import ./visit_table { VisitTable }

pub view TankCard(found: Forecast) {
  var is_changing = false
  live tank = found.tank
  live heading = if @tank.label.is_empty() {
    @tank.kind.label
  } else {
    "{@tank.kind.label}: {@tank.label}"
  }

  <section class="tank card" aria-label={@heading}>
    <header>
      <hgroup>
        <h2>{@heading}</h2>
        <p>
          "{words.liters(@tank.size)} · {@tank.people.with_noun("person", "people")} · "
          "{@tank.hose} m of hose "
          <ReachWarning tank={@tank}/>
        </p>
        <BookingBadge tank={@tank}/>
      </hgroup>
      <div class="row">
        <button
          class="ghost"
          aria-label="Change the tank of {found.title()}"
          on.click={@is_changing = true}
        >
          <Icon name={icons.pencil}/>"Change"
        </button>
        <BookButton found={found}/>
        <RecordVisitButton found={found} class="primary"/>
      </div>
    </header>
    <div class="estimate">
      <div class="level">
        <Gauge forecast={found}/>
        <div>
          <WhenFull forecast={found}/>
          <p class="muted">
            if found.outlook is some(outlook) {
              "{level_in_words(outlook, @tank)}"
            } else {
              "There's no visit to count from. Record when it was last emptied, even by another truck."
            }
          </p>
        </div>
      </div>
      <dl class="rates">
        <div class="dry">
          <dt><Icon name={icons.sun}/>"Dry season"</dt>
          <dd><b>{words.liters(found.estimate.rates.dry)}</b>" a day"</dd>
        </div>
        <div class="wet">
          <dt><Icon name={icons.cloud_rain}/>"Wet season"</dt>
          <dd><b>{words.liters(found.estimate.rates.wet)}</b>" a day"</dd>
        </div>
      </dl>
    </div>
    <p class="reasons">{reasons(found.estimate)}</p>
    for fill in found.estimate.left_out key fill.from {
      <p class="reasons">
        "The fill from {locale.date(fill.from)} to {locale.date(fill.to)} was left out, because an "
        "emptying may have been missed. If you can find out when, record that visit."
      </p>
    }
    if found.outlook is some(outlook) { <LevelChart found={found} outlook={outlook}/> }
    <VisitTable found={found}/>
  </section>
  if @is_changing {
    <TankForm customer_id={found.customer_id} tank={@tank} on.close={@is_changing = false}/>
  }
}

fn level_in_words(outlook: Outlook, tank: Tank) -> Text {
  day = words.date(outlook.last.day, store.today)
  now = "About {words.rough_liters(outlook.liters)} today."
  if outlook.last.liters == 0 { return "{now} It was left empty on {day}." }
  left = words.rough_liters(outlook.last.liters)
  why = if tank.visits.any(it => it.day == outlook.last.day and it.liters is not none) {
    "It's taken to have been full when that job began."
  } else {
    "The liters removed aren't known, so nothing was taken off."
  }

  "{now} It was only partly emptied on {day}, which left about {left}. {why}"
}

fn reasons(estimate: Estimate) -> Text {
  own = estimate.fills.size.with_noun("fill", "fills")
  source = source_of(estimate)
  story = if estimate.basis == :own and fitting.tell_seasons_apart(estimate.fills) {
    "These rates rest on this tank's own history alone: {own}, measured from empty to empty."
  } else if estimate.basis == :own {
    "This tank has {own} of its own, measured from empty to empty. Each had about the same share "
      + "of wet days, so the difference between the seasons is assumed."
  } else if not estimate.fills.is_empty() {
    "This tank's own history is thin, with {own} measured from empty to empty. "
      + "So these rates also draw on {source}. It takes {estimates.enough_fills} fills, with "
      + "{estimates.enough_days} days of each season, to stand alone."
  } else {
    "This tank hasn't been measured from empty to empty yet, so its rates come from {source}."
  }

  if not estimate.is_raised() { return story }
  "{story} They've been raised, since its visits took more than they'd account for."
}

// Where the rates come from, as far as they aren't the tank's own.
fn source_of(estimate: Estimate) -> Text {
  if estimate.lenders.is_empty() {
    return "a rule of thumb, since no similar household has been measured"
  }

  names = lender_names(estimate.lenders)
  floor = "a rule of thumb, since fewer than three similar households have been measured, and "
    + "borrowing from {names} would make it slower"
  match estimate.floored {
    :neither => "similar households: {names}"
    :dry => "similar households: {names}. In the dry season it goes by {floor}"
    :wet => "similar households: {names}. In the wet season it goes by {floor}"
    :both => floor
  }
}

fn lender_names(ids: [Int]) -> Text {
  locale.list(store.all_forecasts.filter(it => ids.has(it.tank.id)).map(it => it.title()))
}
