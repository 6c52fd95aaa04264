// One suggested load, drawn as a truck whose barrel has a band for each tank.
import ../rules/forecasts { Forecast }
import ../rules/loads { Load, Stop }
import ../words

const barrel_left = 6.0
const barrel_width = 180.0

// `calls` has a forecast for each of the load's tanks.
pub view LoadCard(load: Load, number: Int, calls: [Forecast]) {
  <figure class="load">
    <figcaption>
      <small class="muted">"Load {number}"</small><strong>{load.truck.name}</strong>
    </figcaption>
    <TruckDrawing capacity={load.truck.capacity} bands={load.stops.map(stop => Int(stop.liters))}/>
    <ul>
      for i, stop in load.stops key i {
        <li>
          <span class="swatch band-{i % 4}"></span>
          <span>{stop_name(stop, calls)}</span>
          <span class="number end">{words.liters(stop.liters)}</span>
        </li>
      }
    </ul>
    <small class="fit muted">
      "{load.liters().with_commas()} of {words.liters(load.truck.capacity)} · "
      "{load.stops.map(stop => stop.hose).max() else 0} of {load.truck.hose} m of hose"
    </small>
  </figure>
}

fn stop_name(stop: Stop, calls: [Forecast]) -> Text {
  found =
    calls.first_where(it => it.tank.id == stop.tank) else panic("a load's tanks are in its round")
  if stop.liters < found.tank.size { "{found.title()}, in part" } else { found.title() }
}

// `bands` has the liters of each part of what it carries.
pub view TruckDrawing(capacity: Int, bands: [Int]) {
  live per_liter = barrel_width / F64(capacity)

  <svg viewBox="0 0 250 88" aria-hidden="true">
    <rect class="barrel" x="3" y="9" width="186" height="50" rx="10"/>
    <rect class="body" x="82" y="3" width="28" height="7" rx="2"/>
    for i, liters in bands key i {
      <rect
        class="band band-{i % 4}"
        x={barrel_left + F64(bands[..i].sum()) * @per_liter}
        y="12"
        width={F64(liters) * @per_liter}
        height="44"
        rx="7"
      />
    }
    <path class="body" d="M8 62h186V27q0-5 5-5h24q4 0 6 3l15 22q2 3 2 6v14q0 4-4 4H8z"/>
    <path class="window" d="M202 29h20l12 18h-32z"/>
    for x in [40, 68, 218] {
      <circle class="tire" cx={x} cy="74" r="12"/>
      <circle class="window" cx={x} cy="74" r="4"/>
    }
  </svg>
}
