// Reads the plan. The page works out its charts and figures from this, with the code in share/.
import server/backend { Now, User }
import ../share/months
import ../share/plan { Edition, Plan }
import ./access
import ./state { State }

export query current(user: User, db: State, now: Now) -> Plan { read(db, user, now) }

pub fn read(db: State, user: User, now: Moment) -> Plan {
  Plan { this_month: months.at(now), editions: editions(db, user) }
}

fn editions(db: State, user: User) -> List<Edition> {
  access.editions(db, user)
    .map(((id, saved)) => Edition { id, name: saved.name, promised_until: saved.promised_until })
    .sorted_by(edition => (Int(edition.promised_until), edition.name[..]))
}
