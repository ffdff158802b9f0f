// The record of who changed the plan, and when.
import server/backend { Tx, User }
import ./access
import ./account
import ./state { Event, State }

pub spec fn is_kept(before: State, after: State) -> Bool {
  every id: Text {
    before.history.row(id) is none or after.history.row(id) == before.history.row(id)
  }
}

// `deed` follows the author's name in a sentence, as in "removed Basalt".
pub fn record(edit db: State, edit tx: Tx, deed: Str) {
  db.history.insert(tx.new_id(), Event { at: tx.now, author_id: tx.user_id, deed })
}

pub data Entry { key id: Text, at: Moment, author: Text, deed: Text }

// `next` is what to pass as `before` for the following page, if there is one.
pub data HistoryPage { entries: List<Entry>, next: Text? }

const page_size = 50

export query list(user: User, db: State, before: Text?) -> HistoryPage {
  newest_first = access.history(db, user).all().reversed()
  page = newest_first.page(before else "", page_size, (id, event) => Entry {
    id,
    at: event.at,
    author: account.name_of(db, event.author_id),
    deed: event.deed,
  })

  HistoryPage { entries: page.items, next: page.next }
}
