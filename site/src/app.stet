// Septic Round: a tank emptier's customer book. The rules are in rules/, the saved book is in
// store.stet, and each screen has a file in screens/.
import calls { CallError }
import site
import widgets/dialog
import ./layout { Layout }
import ./screens/backup
import ./screens/calls as calls_screen
import ./screens/customer
import ./screens/customers
import ./screens/diary
import ./screens/help
import ./screens/trucks
import ./store

// No screen erases the book, or puts a backup in its place, without asking first.
claim before store.replace_book(_, _) { dialog.confirm returned true }

// It's used from the cab of a truck, so it opens with no signal, and can go on a home screen.
const config = site.Config {
  offline: site.Offline { files: ["icon.svg", "icon.png"] },
  install: site.Install { name: "Septic Round", icon: "icon.png", theme_color: "#0b6e6a" },
}

view NotFound(error: CallError) at else in Layout {
  <title>"Not found · Septic Round"</title>
  <h1>{error.message}</h1>
  <p><a href="/">"Go to the call list"</a></p>
}
