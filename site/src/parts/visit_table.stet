// A tank's visits, newest first.
import fields
import icons { Icon }
import locale
import extra/data_table
import ../forms/visit_form { VisitForm }
import ../rules/forecasts { Forecast }
import ../rules/tanks { Visit }
import ../store
import ../words

data Row { visit: Visit, truck: Text }
Row is fields.Fields

fn truck_name(id: Int?) -> Text {
  if id is none { return "Someone else's" }
  store.book.trucks.first_where(it => it.id == id)?.name else "A former truck"
}

pub view VisitTable(found: Forecast) {
  var changing: Visit? = none
  live rows =
    found.tank.history().reversed().map(visit => Row { visit, truck: truck_name(visit.truck) })
  live columns = [
    data_table.column("visit.day", "Visit"),
    data_table.column("truck", "Truck"),
    data_table.column("visit.liters", "Removed"),
    data_table.column("visit.is_left_empty", "Afterward"),
    data_table.actions_column("Change"),
  ]
  live table = data_table.table(@rows, row => "{row.visit.id}", @columns)

  <data_table.Table table={@table} label="Visits" empty="No visits yet.">
    view cell(row, field) {
      match field {
        "visit.day" => "{locale.date(row.visit.day)}"
        "truck" => "{row.truck}"
        "visit.liters" => if row.visit.liters is some(known) {
          "{words.liters(known)}"
        } else {
          "Unknown"
        }
        "actions" => <button
          class="ghost icon small"
          aria-label="Change the visit of {locale.date(row.visit.day)}"
          on.click={@changing = row.visit}
        >
          <Icon name={icons.pencil}/>
        </button>
        else => if row.visit.is_left_empty {
          "Left empty"
        } else {
          <span class="badge warning">"Not empty"</span>
        }
      }
    }
  </data_table.Table>
  if @table.page_count > 1 { <data_table.Footer table={@table}/> }
  if @changing is some(opened) {
    // Another tab may have corrected the visit since the form was opened, or removed it.
    visit = found.tank.visits.first_where(it => it.id == opened.id) else opened
    <VisitForm found={found} visit={visit} on.close={@changing = none}/>
  }
}
