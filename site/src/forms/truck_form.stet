// Adding a truck, or changing one.
import unicode
import ../rules/book { new_id }
import ../rules/tanks { Meters }
import ../rules/trucks { Capacity, Trips, Truck, usual_trips }
import ../store
import ./explanations { explain }
import ./form_dialog { Buttons, Field, FormDialog, Name }
import ./liters_input { LitersInput }

// `truck` is none for a new one.
pub view TruckForm(truck: Truck?, on.close) {
  fn save(name: Name, capacity: Capacity, hose: Meters, trips: Trips) {
    (id, is_working) = (truck?.id else new_id, truck?.is_working else true)
    entered = Truck { id, name: unicode.trim(name), capacity, hose, is_working, trips }
    store.change("Saved {entered.name}", it => it.save_truck(entered)) catch refusal {
      fail explain(refusal)
    }

    on.close()
  }

  fn remove(saved: Truck) {
    store.change("Removed {saved.name}", it => it.remove_truck(saved.id))
    on.close()
  }

  <FormDialog
    title={if truck is none { "New truck" } else { "Change the truck" }}
    on.close={on.close()}
  >
    // allow(unchecked-edit): There's one user, and a field follows the book until it's typed in.
    <form on.submit={save(form)}>
      <Field label="Name">
        <input name="name" maxlength="40" autocomplete="off" value={truck?.name else ""} autofocus/>
      </Field>
      <div class="pair">
        <Field label="Capacity in liters">
          <LitersInput name="capacity" liters={truck?.capacity}/>
        </Field>
        <Field label="Hose in meters">
          <input name="hose" inputmode="numeric" value={truck?.hose}/>
        </Field>
        <Field label="Trips a day">
          <input name="trips" inputmode="numeric" value={truck?.trips else usual_trips}/>
        </Field>
      </div>
      <Buttons on.cancel={on.close()}>
        if truck is some(saved) {
          <button type="button" class="ghost danger remove" on.click={remove(saved)}>
            "Remove truck"
          </button>
        }
      </Buttons>
    </form>
  </FormDialog>
}
