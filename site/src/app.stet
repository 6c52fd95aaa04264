// Septic Round: a tank emptier's customer book. The rules are in rules/, the saved book is in
// store.stet, and each screen has a file in screens/.
import calls { CallError }
import ./layout { Layout }
import ./screens/backup
import ./screens/calls as calls_screen
import ./screens/customer
import ./screens/customers
import ./screens/help
import ./screens/trucks

view NotFound(error: CallError) at else in Layout {
  <title>"Not found · Septic Round"</title>
  <h1>{error.message}</h1>
  <p><a href="/">"Go to the call list"</a></p>
}
