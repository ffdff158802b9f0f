// What the saved rows say of a version or a person, in the words that the server's claims use. This
// doesn't use the sums in share/, so that a claim would catch a mistake there.
import ../../share/months { Month }
import ../../share/names { name_key }
import ../../share/plan { Picked }
import ../state { State }

pub spec fn is_alone(db: State, version_id: Str, month: Month) -> Bool {
  db.versions.row(version_id) is some(saved)
    and month > saved.upstream_until
    and any id in saved.edition_ids {
      db.editions.row(id) is some(it) and month <= it.promised_until
    }
}

pub spec fn is_away(db: State, user_id: Str, month: Month) -> Bool {
  (db.departures.row(user_id) is some(lapse) and lapse <= month)
    or (db.absences.row(user_id) is some(earlier)
      and any span in earlier.spans { span.first <= month <= span.last })
}

pub spec fn is_pledged(db: State, version_id: Str, month: Month) -> Bool {
  any id: Text {
    db.pledges.row(id) is some(saved)
      and saved.version_id == version_id
      and saved.span.first <= month <= saved.span.last
      and not is_away(db, saved.maintainer_id, month)
  }
}

pub spec fn is_gap(db: State, version_id: Str, month: Month) -> Bool {
  is_alone(db, version_id, month) and not is_pledged(db, version_id, month)
}

pub spec fn has_absence_in(db: State, month: Month) -> Bool {
  any id: Text {
    db.absences.row(id) is some(earlier)
      and any span in earlier.spans { span.first <= month <= span.last }
  }
}

// Whether the version has the name that its maintainer read.
pub spec fn is_as_read(db: State, picked: Picked) -> Bool {
  db.versions.row(picked.id) is some(saved)
    and name_key("{saved.package} {saved.number}") == name_key(picked.title)
}
