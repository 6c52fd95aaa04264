// The trucks that loads are planned for.
import icons { Icon }
import ../forms/truck_form { TruckForm }
import ../layout { Layout }
import ../parts/load_card { TruckDrawing }
import ../rules/trucks { Truck }
import ../store
import ../words

pub view Trucks() at "/trucks" in Layout {
  var is_adding = false

  <title>"Trucks · Septic Round"</title>
  <header>
    <hgroup>
      <h1>"Trucks"</h1>
      <p>
        "Each load goes to the smallest working truck that can hold it and reach all its tanks."
      </p>
    </hgroup>
    <button class="primary" on.click={@is_adding = true}>
      <Icon name={icons.plus}/>"Add truck"
    </button>
  </header>
  if store.book.trucks.is_empty() {
    <p class="empty">"Add a truck, and the call list will pair jobs into loads for it."</p>
  } else {
    <div class="fleet">
      for truck in store.book.trucks { <TruckCard truck={truck}/> }
    </div>
  }
  if @is_adding { <TruckForm truck={none} on.close={@is_adding = false}/> }
}

view TruckCard(truck: Truck) {
  var is_changing = false
  live tanks = store.all_forecasts.size
  live in_reach = store.all_forecasts.count(it => it.tank.hose <= truck.hose)

  fn set_working(is_working: Bool) {
    changed = Truck { ..truck, is_working }
    state = if is_working { "working again" } else { "off the road" }
    store.change("{truck.name} is {state}", it => it.save_truck(changed))
  }

  <article class="truck card stack" class.idle={not truck.is_working}>
    <h2>{truck.name}</h2>
    <div class="picture">
      <TruckDrawing capacity={truck.capacity} bands={[Int(truck.capacity)]}/>
    </div>
    <dl>
      <div><dt>"Holds"</dt><dd>{words.liters(truck.capacity)}</dd></div>
      <div><dt>"Hose"</dt><dd>"{truck.hose} m"</dd></div>
      <div><dt>"Trips a day"</dt><dd>{truck.trips}</dd></div>
      <div><dt>"Tanks in reach"</dt><dd>"{@in_reach} of {@tanks}"</dd></div>
    </dl>
    <div class="row">
      <label>
        <input
          type="checkbox"
          role="switch"
          aria-label="Working: {truck.name}"
          checked={truck.is_working}
          on.change={set_working(checked)}
        />
        "Working"
      </label>
      <button class="ghost end" aria-label="Change {truck.name}" on.click={@is_changing = true}>
        <Icon name={icons.pencil}/>"Change"
      </button>
    </div>
  </article>
  if @is_changing {
    <TruckForm truck={truck} on.close={@is_changing = false}/>
  }
}
