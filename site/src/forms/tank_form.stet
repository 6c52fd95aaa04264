// Adding a tank, or changing its description.
import time { Date }
import unicode
import ../rules/book { Book, new_id }
import ../rules/tanks { Kind, Meters, People, Tank, TankSize, Visit }
import ../store
import ./explanations { explain }
import ./form_dialog { Buttons, Field, FormDialog, confirm_removal }
import ./liters_input { LitersInput }

// What TankFields asks for. `day` is when the tank was last emptied, which only a new one is asked.
pub data TankEntry {
  label: Text = "",
  kind: Kind,
  size: TankSize,
  people: People,
  hose: Meters,
  day: Date?,
}

pub fn save_entry(edit saved: Book, customer_id: Int, tank_id: Int, entry: TankEntry, today: Date) {
  TankEntry { label, kind, size, people, hose, day } = entry
  id = saved.save_tank(customer_id, Tank {
    id: tank_id,
    label: unicode.trim(label),
    kind,
    size,
    people,
    hose,
  })

  if day is some(emptied_on) {
    visit = Visit { id: new_id, day: emptied_on, truck: none, liters: none, is_left_empty: true }
    saved.save_visit(id, visit, today)
  }
}

// `tank` is none for a new one.
pub view TankForm(customer_id: Int, tank: Tank?, on.close) {
  fn save(entry: TankEntry) {
    (customer, id, today) = (customer_id, tank?.id else new_id, store.today)
    store.change(
      "Saved the tank",
      it => save_entry(edit it, customer, id, entry, today),
    ) catch refusal {
      fail explain(refusal)
    }

    on.close()
  }

  fn remove(saved: Tank) {
    if not await confirm_removal("this tank", [saved]) { return }
    store.change("Removed the tank", it => it.remove_tank(saved.id))
  }

  <FormDialog
    title={if tank is none { "New tank" } else { "Change the tank" }}
    on.close={on.close()}
  >
    // allow(unchecked-edit): There's one user, and a field follows the book until it's typed in.
    <form on.submit={save(form)}>
      <Field label="Label">
        <input
          name="label"
          maxlength="40"
          placeholder="Only needed to tell two tanks apart"
          value={tank?.label else ""}
        />
      </Field>
      <TankFields tank={tank}/>
      <Buttons on.cancel={on.close()}>
        if tank is some(saved) {
          <button type="button" class="ghost danger remove" on.click={await remove(saved)}>
            "Remove tank"
          </button>
        }
      </Buttons>
    </form>
  </FormDialog>
}

pub view TankFields(tank: Tank?) {
  <div class="pair">
    <Field label="Kind of tank">
      <select name="kind" value={(tank?.kind else Kind.septic).name}>
        for kind in Kind.all { <option value={kind.name}>{kind.label}</option> }
      </select>
    </Field>
    <Field label="Size in liters">
      <LitersInput name="size" liters={tank?.size}/>
    </Field>
    <Field label="People using it">
      <input name="people" inputmode="numeric" value={tank?.people}/>
    </Field>
    <Field label="Meters of hose">
      <input name="hose" inputmode="numeric" value={tank?.hose}/>
    </Field>
  </div>
  if tank is none {
    <Field label="Last left empty">
      <input name="day" type="date" min="2000-01-01"/>
      <small>
        "If the customer remembers, even roughly. It gives the estimate a day to count from."
      </small>
    </Field>
  }
}
