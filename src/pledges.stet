// Making and withdrawing pledges.
import calls
import server/backend { Tx, User }
import ../share/months { Month }
import ../share/names
import ../share/plan { Note, Picked }
import ../share/pledging
import ../share/spans { Span }
import ./access
import ./history
import ./plans
import ./roles { Role }
import ./specs/saved_rows
import ./state { Pledge, State }

// A pledge is saved as its two months, and never as "to the end", so nothing else can stretch it.
export mutation make(
  user: User,
  edit db: State,
  edit tx: Tx,
  picked: Picked,
  first: Month,
  last: Month,
  note: Note,
) -> Text {
  // The store's rules would all be kept by a server that refused every pledge.
  claim succeeds
    == (user.role == Role.maintainer.rank()
      and saved_rows.is_as_read(old db, picked)
      and first <= last
      and saved_rows.is_alone(old db, picked.id, first)
      and saved_rows.is_alone(old db, picked.id, last)
      and first >= months.at(old tx.now)
      and every other_id: Text {
        if (old db).pledges.row(other_id) is some(other)
            and other.version_id == picked.id
            and other.maintainer_id == user.id {
          other.span.last < first or last < other.span.first
        }
      })

  claim if succeeds {
    db.pledges.differs_only_at((old db).pledges, result)
      and (old db).pledges.row(result) is none
      and db.pledges.row(result) == Pledge {
        version_id: picked.id,
        maintainer_id: user.id,
        span: Span { first, last },
        note,
      }
  }

  // The harm to rule out is that someone is held to other software than they read.
  claim if succeeds { saved_rows.is_as_read(db, picked) }

  access.permit(user, :pledge)
  version = plans.read_version(db, user, picked.id)
  if names.is_renamed(picked.title, version.title()) {
    fail calls.invalid(
      "{picked.title} has been renamed to {version.title()}, so your pledge wasn't saved."
    )
  }

  span = spans.between(first, last) else fail calls.invalid("A pledge can't end before it begins.")
  if pledging.refusal(version, user.id, span, months.at(tx.now)) is some(reason) {
    fail calls.invalid(reason)
  }

  id = tx.new_id()
  db.pledges.insert(id, Pledge { version_id: picked.id, maintainer_id: user.id, span, note })
  history.record(edit db, edit tx, "pledged {version.title()} for {span.label()}")
  id
}

// The months that have passed were covered, so they stay on record.
export mutation withdraw(user: User, edit db: State, edit tx: Tx, id: Text) {
  spec was = (old db).pledges.row(id)
  spec present = months.at(old tx.now)

  // Nobody is held to months that are still to come.
  claim if was is some(made) and (old db).versions.row(made.version_id) is not none {
    succeeds
      == (user.role == Role.maintainer.rank()
        and made.maintainer_id == user.id
        and made.span.last >= present)
  }

  claim if succeeds {
    db.pledges.differs_only_at((old db).pledges, id) and every month: Month {
      (db.pledges.row(id) is some(kept) and kept.span.has(month))
        == (was is some(made) and made.span.has(month) and month < present)
    }
  }

  pledge = access.own_pledge(db, user, id)
  this_month = months.at(tx.now)
  left = pledge.span.since(this_month) else fail calls.invalid("That pledge is already over.")

  match pledge.span.before(this_month) {
    some(served) => db.pledges.put(id, Pledge { ..pledge, span: served })
    none => db.pledges.remove(id)
  }

  title = plans.read_version(db, user, pledge.version_id).title()
  history.record(edit db, edit tx, "withdrew from {title} for {left.label()}")
}
