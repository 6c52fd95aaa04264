// Recording a visit, or correcting one.
import icons { Icon }
import time { Date }
import ../rules/book { new_id }
import ../rules/forecasts { Forecast }
import ../rules/tanks { Visit, Volume }
import ../store
import ../words
import ./explanations { explain }
import ./form_dialog { Buttons, Field, FormDialog }
import ./liters_input { LitersInput }

type Afterward = empty | not_empty

// `planned_truck` is the id of the truck that the Diary gave the job to.
pub view RecordVisitButton(found: Forecast, planned_truck: Int? = none, ...button) {
  var is_open = false

  <button aria-label="Record visit to {found.title()}" on.click={@is_open = true} ...>
    <Icon name={icons.truck}/><span>"Record visit"</span>
  </button>
  if @is_open {
    <VisitForm
      found={found}
      visit={none}
      planned_truck={planned_truck}
      on.close={@is_open = false}
    />
  }
}

// `visit` is none for a new one.
pub view VisitForm(found: Forecast, visit: Visit?, planned_truck: Int? = none, on.close) {
  live truck_id = if visit is some(saved) {
    saved.truck
  } else {
    planned_truck else likely_truck(found)
  }

  fn save(day: Date, truck: Int?, liters: Volume?, afterward: Afterward) {
    entered = Visit {
      id: visit?.id else new_id,
      day,
      truck,
      liters,
      is_left_empty: afterward == :empty,
    }

    (tank_id, today) = (found.tank.id, store.today)
    store.change(
      "Saved the visit to {found.title()}",
      it => it.save_visit(tank_id, entered, today),
    ) catch refusal {
      fail explain(refusal)
    }

    on.close()
  }

  fn remove(id: Int) {
    tank_id = found.tank.id
    store.change(
      "Removed a visit to {found.title()}",
      it => it.remove_visit(tank_id, id),
    ) catch refusal {
      fail explain(refusal)
    }

    on.close()
  }

  <FormDialog title="Visit to {found.title()}" on.close={on.close()}>
    // allow(unchecked-edit): There's one user, and a field follows the book until it's typed in.
    <form on.submit={save(form)}>
      <div class="pair">
        <Field label="Date">
          <input name="day" type="date" min="2000-01-01" value={visit?.day else store.today}/>
        </Field>
        <Field label="Truck">
          <select name="truck" value={@truck_id}>
            for truck in store.book.trucks { <option value="{truck.id}">{truck.name}</option> }
            if @truck_id is some(id) and not store.book.trucks.any(it => it.id == id) {
              <option value="{id}">"A former truck"</option>
            }
            <option value="">"Someone else's"</option>
          </select>
        </Field>
      </div>
      <Field label="Liters removed">
        <LitersInput name="liters" liters={visit?.liters} autofocus/>
        <small>
          "The tank holds {words.liters(found.tank.size)}. For someone else's truck, this can be left blank."
        </small>
      </Field>
      // Neither is chosen at first, since a wrong "empty" would start the count afresh.
      <fieldset name="afterward">
        <legend>"Was the tank left empty?"</legend>
        <label>
          <input
            type="radio"
            name="afterward"
            value="empty"
            checked={visit?.is_left_empty == true}
          />
          "Yes, it's empty"
        </label>
        <label>
          <input
            type="radio"
            name="afterward"
            value="not_empty"
            checked={visit?.is_left_empty == false}
          />
          "No, some is left"
        </label>
      </fieldset>
      <Buttons on.cancel={on.close()}>
        if visit is some(saved) {
          <button type="button" class="ghost danger remove" on.click={remove(saved.id)}>
            "Remove visit"
          </button>
        }
      </Buttons>
    </form>
  </FormDialog>
}

fn likely_truck(found: Forecast) -> Int? {
  trucks = store.book.trucks
  trucks.first_where(it => it.can_reach(found.tank.hose))?.id
}
