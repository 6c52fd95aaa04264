// Adding a customer with their first tank, or changing how to reach them.
import calls
import router
import text_search
import unicode
import widgets/combobox
import ../rules/book { Contact, Customer, new_id }
import ../rules/neighborhoods { area_of }
import ../store
import ./explanations { explain }
import ./form_dialog { Buttons, Field, FormDialog, Name, confirm_removal }
import ./tank_form { TankEntry, TankFields, save_entry }

type Neighborhood = Text where not unicode.trim(it).is_empty(), "Enter a neighborhood."
data ContactEntry { name: Name, phone: Text, neighborhood: Neighborhood, directions: Text }

// `current` is the neighborhood that the customer is in now, if they're in the book.
fn contact_from(entry: ContactEntry, current: Str?) -> Contact {
  phone = unicode.trim(entry.phone)
  if not phone.is_empty() and Href.tel(phone) is none {
    fail calls.invalid("Enter one number, such as 77 123 45 67.", field: "phone")
  }

  // A new spelling of their own neighborhood is a correction, so it's kept as it's typed.
  typed = unicode.trim(entry.neighborhood)
  is_same_place = current is some(known) and area_of(known) == area_of(typed)
  Contact {
    name: unicode.trim(entry.name),
    phone,
    neighborhood: if is_same_place { typed } else { neighborhoods.spelling_of(typed, store.book) },
    directions: unicode.trim(entry.directions),
  }
}

pub view NewCustomerForm(on.close) {
  fn add(who: ContactEntry, tank: TankEntry) {
    (contact, today) = (contact_from(who, none), store.today)
    id = store.change("Added {contact.name}", it => {
      customer_id = it.add_customer(contact)
      save_entry(edit it, customer_id, new_id, tank, today)
      customer_id
    }) catch refusal {
      fail explain(refusal)
    }

    on.close()
    router.push("/customers/{id}")
  }

  <FormDialog title="New customer" on.close={on.close()}>
    <form on.submit={add(form)}>
      <ContactFields contact={Contact { name: "", phone: "", neighborhood: "" }}/>
      <TankFields tank={none}/>
      <Buttons on.cancel={on.close()}/>
    </form>
  </FormDialog>
}

pub view ContactForm(customer: Customer, on.close) {
  fn save(who: ContactEntry) {
    (id, contact) = (customer.id, contact_from(who, customer.contact.neighborhood))
    store.change("Saved {contact.name}", it => it.set_contact(id, contact)) catch refusal {
      fail explain(refusal)
    }

    on.close()
  }

  fn remove() {
    if not await confirm_removal(customer.contact.name, customer.tanks) { return }
    id = customer.id
    store.change("Removed {customer.contact.name}", it => it.remove_customer(id))
    router.replace("/customers")
  }

  <FormDialog title="Change the customer" on.close={on.close()}>
    // allow(unchecked-edit): There's one user, and a field follows the book until it's typed in.
    <form on.submit={save(form)}>
      <ContactFields contact={customer.contact}/>
      <Buttons on.cancel={on.close()}>
        <button type="button" class="ghost danger remove" on.click={await remove()}>
          "Remove customer"
        </button>
      </Buttons>
    </form>
  </FormDialog>
}

view ContactFields(contact: Contact) {
  var typed_place: Text? = none
  live place = @typed_place else contact.neighborhood
  live places = neighborhoods.of(store.book).filter(it => text_search.contains(it, @place))

  <div class="pair">
    <Field label="Name">
      <input name="name" maxlength="80" autocomplete="off" value={contact.name} autofocus/>
    </Field>
    <Field label="Phone">
      <input name="phone" type="tel" autocomplete="off" value={contact.phone}/>
    </Field>
    <Field label="Neighborhood">
      <combobox.Combobox
        name="neighborhood"
        maxlength="80"
        text={@place}
        options={@places}
        no_options=""
        on.input={@typed_place = value}
        on.pick={@typed_place = value}
      >
        view row(known) { "{known}" }
      </combobox.Combobox>
    </Field>
    <Field label="Directions">
      <input name="directions" placeholder="A landmark" value={contact.directions}/>
    </Field>
  </div>
}
