// Sending a finished order's link, and opening a friend's.
import browser
import widgets/toasts
import ./book
import ./creation { Plan }
import ./entry { twin_of }
import ./library
import ./link { LinkError, read_link, write_link }

var origin = window.origin

pub fn address_of(plan: Plan) -> Text { "{@origin}/#{write_link(plan)}" }

pub action copy_link(address: Text) {
  skip if running

  if await Clipboard.write(address) {
    toasts.show("The link is copied.", kind: :success)
  } else {
    toasts.show("This browser wouldn't copy the link. Select it, and copy it yourself.")
  }
}

// Returns false if the link is refused.
pub fn open_link(fragment: Str) -> Bool {
  creation = read_link(fragment, library.new_id()) catch error {
    toasts.show(explain(error), kind: :warning, duration: 15s)
    return false
  }

  library.refresh()
  twin = twin_of(creation.plan, library.book) else return book.adopt(creation)
  book.choose_own(twin)
  true
}

table explain(error: LinkError) -> Str {
  :unreadable   => "That link can't be read. It may have been cut short."
  :unfinishable => "That link is refused, since its order couldn't have been finished with its hints."
}
