// The frame around every screen.
import icons { Icon }
import router
import widgets/dialog
import widgets/toasts
import ./parts/notices { Notices }
import ./store

pub view Layout(children: view()) {
  live section = router.segments().first() else ""

  <div class="shell">
    <header>
      <a class="brand" href="/"><Icon name={icons.droplets}/>"Septic Round"</a>
      <nav>
        <NavLink to="/" icon={icons.phone} is_current={@section == ""}>"Calls"</NavLink>
        <NavLink to="/diary" icon={icons.calendar_days} is_current={@section == "diary"}>
          "Diary"
        </NavLink>
        <NavLink to="/customers" icon={icons.book_user} is_current={@section == "customers"}>
          "Customers"
        </NavLink>
        <NavLink to="/trucks" icon={icons.truck} is_current={@section == "trucks"}>
          "Trucks"
        </NavLink>
        <NavLink to="/backup" icon={icons.save} is_current={@section == "backup"}>"Backup"</NavLink>
        <NavLink to="/help" icon={icons.lightbulb} is_current={@section == "help"}>"Help"</NavLink>
      </nav>
      <button class="ghost" disabled={not store.can_undo} on.click={store.undo_last_change()}>
        <Icon name={icons.undo_2}/>"Undo"
      </button>
    </header>
    <main class="flow">
      <Notices/>
      children()
    </main>
    <dialog.ConfirmDialog/>
    <toasts.ToastList/>
  </div>
}

view NavLink(to: Href, icon: icons.Drawing, is_current: Bool, children: view()) {
  <a href={to} aria-current={if is_current { "page" }}>
    <Icon name={icon}/>children()
  </a>
}
