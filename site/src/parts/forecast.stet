// The small pieces that show a forecast, wherever a tank is listed.
import icons { Icon }
import time
import ../rules/estimates { Basis }
import ../rules/forecasts { Forecast }
import ../rules/tanks { Tank }
import ../store
import ../words

pub table basis_label(basis: Basis) -> Str {
  :own           => "Own history"
  :partly_own    => "Partly own history"
  :similar       => "Similar households"
  :rule_of_thumb => "Rule of thumb"
}

pub view BasisBadge(basis: Basis) {
  <span class="basis {basis.name}">
    match basis {
      :own => <Icon name={icons.circle_check}/>
      :partly_own => <Icon name={icons.contrast}/>
      :similar => <Icon name={icons.users}/>
      :rule_of_thumb => <Icon name={icons.circle_dashed}/>
    }
    {basis_label(basis)}
  </span>
}

// When the tank will be full. The date and its basis are one view, so neither is shown alone.
pub view WhenFull(forecast: Forecast) {
  <span class="when-full">
    if forecast.outlook is some(outlook) {
      <strong class={urgency(forecast)}>{words.when_full(outlook.full_on, store.today)}</strong>
    } else {
      <strong>"No date yet"</strong>
    }
    <BasisBadge basis={forecast.estimate.basis}/>
  </span>
}

// A picture of the tank, filled to its estimated level.
pub view Gauge(forecast: Forecast, ...span) {
  live percent = forecast.percent_full()

  <span class="gauge {urgency(forecast)}" ...>
    <span class="contents" style.height="{@percent else 0}%"></span>
    <b>
      if @percent is some(known) { "{known}%" } else { "?" }
    </b>
  </span>
}

pub view ReachWarning(tank: Tank) {
  if not store.book.trucks.any(truck => truck.can_reach(tank.hose)) {
    <strong class="danger">"No working truck reaches it"</strong>
  }
}

fn urgency(forecast: Forecast) -> Literal {
  outlook = forecast.outlook else return "calm"
  days = time.days_between(store.today, outlook.full_on)
  if days <= 0 { "full" } else if days <= 7 { "soon" } else { "calm" }
}
