// Every customer's tanks, in a table to search and sort.
import fields
import icons { Icon }
import time { Date }
import extra/data_table { DataTable }
import ../forms/customer_form { NewCustomerForm }
import ../layout { Layout }
import ../parts/forecast { Gauge, WhenFull }
import ../rules/book { Customer }
import ../rules/forecasts { Forecast }
import ../store
import ../words

// A row is a tank, or a customer who has none.
data Row {
  customer_id: Int,
  tank_id: Int? = none,
  name: Text,
  phone: Text,
  neighborhood: Text,
  is_former: Bool,
  size: Int? = none,
  last_visit: Date? = none,
  full_on: Date? = none,
}

Row is fields.Fields

fn tank_row(found: Forecast) -> Row {
  Row {
    customer_id: found.customer_id,
    tank_id: found.tank.id,
    name: found.title(),
    phone: found.contact.phone,
    neighborhood: found.contact.neighborhood,
    is_former: found.is_former,
    size: found.tank.size,
    last_visit: found.outlook?.last.day,
    full_on: found.outlook?.full_on,
  }
}

fn bare_row(customer: Customer) -> Row {
  it = customer.contact
  Row {
    customer_id: customer.id,
    name: it.name,
    phone: it.phone,
    neighborhood: it.neighborhood,
    is_former: customer.is_former,
  }
}

pub view Customers() at "/customers" in Layout {
  var is_adding = false
  live rows = store.all_forecasts.map(tank_row)
    + store.book.customers.filter(it => it.tanks.is_empty()).map(bare_row)
  live columns = [
    data_table.column("name", "Customer", also_shows: ["phone"]),
    data_table.column("neighborhood", "Neighborhood", filter: true),
    data_table.column("size", "Tank", cell_class: "wide-only", searchable: false),
    data_table.column("last_visit", "Last visit", cell_class: "wide-only", searchable: false),
    data_table.column("full_on", "Estimate", searchable: false),
  ]
  live table = data_table.table(
    @rows,
    row => "{row.tank_id else row.customer_id}",
    @columns,
    default_sort: "name",
  )

  <title>"Customers · Septic Round"</title>
  <header>
    <hgroup>
      <h1>"Customers"</h1>
      <p>
        "{store.book.customers.size.with_noun("customer", "customers")}, "
        {store.all_forecasts.size.with_noun("tank", "tanks")}
      </p>
    </hgroup>
    <button class="primary" on.click={@is_adding = true}>
      <Icon name={icons.plus}/>"Add customer"
    </button>
  </header>
  if @is_adding { <NewCustomerForm on.close={@is_adding = false}/> }
  <DataTable table={@table} label="Customers" empty="There's nobody in the book yet.">
    view cell(row, field) { <Cell row={row} field={field}/> }
  </DataTable>
}

view Cell(row: Row, field: Str) {
  live found = store.all_forecasts.first_where(it => it.tank.id == row.tank_id)

  match field {
    "name" => <span class="who">
      <a class="row-link" href="/customers/{row.customer_id}">{row.name}</a>
      <small class="muted">{row.phone}</small>
      if row.is_former { <span class="badge warning">"Former"</span> }
    </span>
    "neighborhood" => "{row.neighborhood}"
    "size" => if row.size is some(size) { {words.liters(size)} } else { "No tank" }
    "last_visit" => if row.last_visit is some(day) {
      {words.date(day, store.today)}
    } else {
      "None"
    }
    else => if @found is some(known) {
      <span class="estimate"><Gauge forecast={known}/><WhenFull forecast={known}/></span>
    }
  }
}
