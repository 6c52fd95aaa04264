// One customer: how to reach them, and a card for each of their tanks.
import icons { Icon }
import ../forms/customer_form { ContactForm }
import ../forms/tank_form { TankForm }
import ../layout { Layout }
import ../parts/phone { CallLink }
import ../parts/tank_card { TankCard }
import ../rules/book { Customer }
import ../store

pub view CustomerScreen(id: Int) at "/customers/{id}" in Layout {
  if store.book.customer(id) is some(customer) {
    <Details customer={customer}/>
  } else {
    <title>"No such customer · Septic Round"</title>
    <div class="empty">
      <h1>"This customer isn't in the book"</h1>
      <a href="/customers">"See all customers"</a>
    </div>
  }
}

view Details(customer: Customer) {
  var is_changing = false
  var is_adding_tank = false
  live contact = customer.contact

  fn set_former(is_former: Bool) {
    (id, name) = (customer.id, @contact.name)
    what = if is_former { marked(customer) } else { "Brought back {name}" }
    store.change(what, it => it.set_former(id, is_former))
  }

  <title>"{@contact.name} · Septic Round"</title>
  <header>
    <hgroup>
      <h1>{@contact.name}</h1>
      <p>
        if customer.is_former { <span class="badge warning">"Former"</span> " " }
        {@contact.neighborhood}
        if not @contact.directions.is_empty() { " · {@contact.directions}" }
      </p>
    </hgroup>
    <div class="row">
      <CallLink contact={@contact}/>
      <button class="ghost" aria-label="Change customer" on.click={@is_changing = true}>
        <Icon name={icons.pencil}/>"Change"
      </button>
      <button class="ghost" on.click={@is_adding_tank = true}>
        <Icon name={icons.plus}/>"Add tank"
      </button>
      // These are two buttons, so that a double press on one doesn't land on the other.
      if customer.is_former {
        <button class="ghost" on.click={set_former(false)}>
          <Icon name={icons.user_check}/>"Bring back"
        </button>
      } else {
        <button class="ghost" on.click={set_former(true)}>
          <Icon name={icons.user_minus}/>"Mark as former"
        </button>
      }
    </div>
  </header>
  for found in store.all_forecasts if found.customer_id == customer.id key found.tank.id {
    <TankCard found={found}/>
  }
  if customer.tanks.is_empty() { <p class="empty">"This customer has no tank yet."</p> }
  if @is_changing {
    <ContactForm customer={customer} on.close={@is_changing = false}/>
  }
  if @is_adding_tank {
    <TankForm customer_id={customer.id} tank={none} on.close={@is_adding_tank = false}/>
  }
}

// Marking cancels no booking, so the owner is told of any that's open.
fn marked(customer: Customer) -> Text {
  what = "Marked {customer.contact.name} as former"
  match customer.tanks.count(it => it.open_booking(store.today) is not none) {
    0 => what
    1 => "{what}. Their booking is still in the Diary."
    count => "{what}. Their {count} bookings are still in the Diary."
  }
}
