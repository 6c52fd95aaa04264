// The frame around every screen.
import icons { Icon }
import router
import widgets/toasts
import ./store

pub view Layout(children: view()) {
  live section = router.segments().first() else ""

  <div class="shell">
    <header>
      <a class="brand" href="/"><Icon name={icons.droplets}/>"Septic Round"</a>
      <nav>
        <a href="/" aria-current={if @section == "" { "page" }}>
          <Icon name={icons.phone}/>"Calls"
        </a>
        <a href="/customers" aria-current={if @section == "customers" { "page" }}>
          <Icon name={icons.book_user}/>"Customers"
        </a>
        <a href="/trucks" aria-current={if @section == "trucks" { "page" }}>
          <Icon name={icons.truck}/>"Trucks"
        </a>
      </nav>
      <button class="ghost" disabled={not store.can_undo} on.click={store.undo_last_change()}>
        <Icon name={icons.undo_2}/>"Undo"
      </button>
    </header>
    <main class="flow">children()</main>
    <toasts.ToastList/>
  </div>
}
