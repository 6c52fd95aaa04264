// What has to be said on every screen: that the book is only an example, or isn't safe or right.
import browser
import router
import widgets/dialog
import ../rules/book { Book }
import ../store
import ../words

pub action start_own_book() {
  skip if running

  count = store.book.customers.size.with_noun("customer", "customers")
  detail = "This erases the trucks and the {count} that are here now, including any that you added."
  if await dialog.confirm(
    "Start an empty book?",
    detail: detail,
    accept: "Erase and start",
    is_destructive: true,
  ) {
    store.replace_book("Started an empty book", Book {})
    router.push("/")
  }
}

pub view DamagedCopyButton() {
  <button on.click={Files.download(File([store.damaged_copy()], "septic-round-damaged.txt"))}>
    "Download the damaged copy"
  </button>
}

pub view Notices() {
  // The example stands in for a damaged book until another is started or restored.
  if store.has_damaged_copy and store.book.is_example {
    <div class="notice problem" role="alert">
      <p>
        "The book that was saved here can't be read. Keep the damaged copy, and then restore a backup."
      </p>
      <DamagedCopyButton/>
    </div>
  }
  if store.has_save_failed {
    <div class="notice problem" role="alert">
      <p>"This browser couldn't save the book. Download a backup before you close the page."</p>
      <a class="button" href="/backup">"Go to Backup"</a>
    </div>
  }
  if store.mistake is some(found) {
    <div class="notice problem" role="alert">
      <p>"{words.mistake(found)} Until that's put right, the estimate may be off."</p>
      <a class="button" href="/customers/{found.customer_id}">"Go to the visits"</a>
    </div>
  }
  if store.book.is_example {
    <div class="notice">
      <p>
        <strong>"This is an example. "</strong>
        <span class="wide-only">"The people are made up, so try anything."</span>
      </p>
      <button on.click={start_own_book()}>"Start my own book"</button>
    </div>
  }
}
