// The frame around every screen.
import icons { Icon }
import router
import widgets/dialog
import widgets/toasts
import ./parts/notices { Notices }
import ./store

pub view Layout(children: view()) {
  live section = router.segments().first() else ""

  <div class="shell">
    <header>
      <a class="brand" href="/"><Icon name={icons.droplets}/>"Septic Round"</a>
      <nav>
        <a href="/" aria-current={if @section == "" { "page" }}>
          <Icon name={icons.phone}/>"Calls"
        </a>
        <a href="/customers" aria-current={if @section == "customers" { "page" }}>
          <Icon name={icons.book_user}/>"Customers"
        </a>
        <a href="/trucks" aria-current={if @section == "trucks" { "page" }}>
          <Icon name={icons.truck}/>"Trucks"
        </a>
        <a href="/backup" aria-current={if @section == "backup" { "page" }}>
          <Icon name={icons.save}/>"Backup"
        </a>
      </nav>
      <button class="ghost" disabled={not store.can_undo} on.click={store.undo_last_change()}>
        <Icon name={icons.undo_2}/>"Undo"
      </button>
    </header>
    <main class="flow">
      <Notices/>
      children()
    </main>
    <dialog.ConfirmDialog/>
    <toasts.ToastList/>
  </div>
}
