// Keeping the book safe, and starting a new one.
import browser
import icons { Icon }
import locale
import uploads
import widgets/dialog
import ../layout { Layout }
import ../parts/notices
import ../rules/backup { Backup }
import ../rules/visit_checks
import ../store
import ../words

fn download() {
  Files.download(File([backup.write(store.book, store.today)], "septic-round-{store.today}.json"))
}

fn confirm_restore(found: Backup) -> Bool {
  theirs = found.book.customers.size.with_noun("customer", "customers")
  var detail = "It's from {locale.date(found.made_on)}, and has {theirs}. "
    + "The book that's here has {store.book.customers.size}."
  if visit_checks.first_mistake(found.book, store.today) is some(mistake) {
    detail += " {words.mistake(mistake)} You can correct that once the backup is restored."
  }

  await dialog.confirm(
    "Replace the book with this backup?",
    detail: detail,
    accept: "Replace",
    is_destructive: true,
  )
}

pub view BackupScreen() at "/backup" in Layout {
  var is_refused = false
  var opened: Backup? = none

  action open_file(file: File) {
    restart if running

    text = await Files.read_text(file) else ""
    @opened = backup.read_file(text)
    @is_refused = @opened is none
  }

  task ask_to_restore {
    run while @opened is not none

    if copy @opened is some(found) and await confirm_restore(found) {
      store.replace_book("Restored the backup", found.book)
    }

    @opened = none
  }

  <title>"Backup · Septic Round"</title>
  <header>
    <hgroup>
      <h1>"Backup"</h1>
      <p>
        "The book is kept in this browser and nowhere else. If the phone is lost, so is the book."
      </p>
    </hgroup>
  </header>
  <div class="columns">
    <article class="card stack">
      <h2>"Keep a copy"</h2>
      <p>
        "One file holds every customer, tank, visit, booking and truck. Send it to yourself each week."
      </p>
      <button class="primary" on.click={download()}>
        <Icon name={icons.download}/>"Download a backup"
      </button>
    </article>
    <article class="card stack">
      <h2>"Bring one back"</h2>
      <p>"Open a backup here to restore it, or to move the book to another device."</p>
      <uploads.FileButton
        accept=".json,application/json"
        multiple={false}
        on.files={for file in value { open_file(file) }}
      >
        <Icon name={icons.upload}/>"Open a backup"
      </uploads.FileButton>
    </article>
    <article class="card stack">
      <h2>"Start again"</h2>
      <p>"Erase everything, and begin with an empty book."</p>
      <button class="danger" on.click={notices.start_own_book()}>
        <Icon name={icons.trash_2}/>"Erase the book"
      </button>
    </article>
    if store.has_damaged_copy and not store.book.is_example {
      <article class="card stack">
        <h2>"An earlier book"</h2>
        <p>"It couldn't be read, and was set aside. Someone may be able to mend it."</p>
        <notices.DamagedCopyButton/>
      </article>
    }
  </div>
  if @is_refused {
    <p class="alert danger" role="alert">
      "That file isn't a Septic Round backup, or it's damaged. Nothing was changed."
    </p>
  }
}
