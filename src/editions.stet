// What a release lead does to the editions.
import calls
import server/backend { Tx, User }
import ../share/months { Month }
import ../share/plan { EditionName }
import ./access
import ./state { Edition, State }

export mutation add(
  user: User,
  edit db: State,
  edit tx: Tx,
  name: EditionName,
  promised_until: Month,
) -> Text {
  access.permit(user, :change_editions)
  id = tx.new_id()
  check_name_is_free(db, id, name)
  check_has_not_passed(promised_until, tx.now)
  db.editions.insert(id, Edition { name, promised_until })
  id
}

fn check_name_is_free(db: State, id: Str, name: Str) {
  (other_id, other) = db.editions.find(it => it.name, state.name_key(name)) else return
  if other_id != id {
    fail calls.invalid("There's already an edition called {other.name}.")
  }
}

fn check_has_not_passed(promised_until: Month, now: Moment) {
  if promised_until < months.at(now) {
    fail calls.invalid("{promised_until.label()} has already passed.", field: "promised_until")
  }
}
