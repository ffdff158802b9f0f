// Listing the package versions that are in each edition.
import calls { Edit, Seen }
import unicode
import server/backend { Tx, User }
import ../share/names { flaw, Flaw }
import ../share/plan { VersionDetails }
import ./access
import ./history
import ./plans
import ./state { State, Version }

export mutation add(user: User, edit db: State, edit tx: Tx, details: VersionDetails) -> Text {
  access.permit(user, :list_versions)
  id = tx.new_id()
  row = checked_row(db, id, details)
  db.versions.insert(id, row)
  deed = "listed {row.title()}, with upstream fixes through {row.upstream_until.label()}"
  history.record(edit db, edit tx, deed)
  id
}

export mutation update(
  user: User,
  edit db: State,
  edit tx: Tx,
  id: Text,
  change: Edit<VersionDetails>,
) -> VersionDetails {
  access.permit(user, :list_versions)
  was = plans.read_version(db, user, id)
  row = checked_row(db, id, change.over(was.details()))
  is_renamed = names.is_renamed(was.title(), row.title())
  if is_renamed and db.pledges.count_by(it => it.version, id) > 0 {
    fail calls.invalid(
      "{was.title()} has pledges, so it keeps its name. List the other as a new version instead."
    )
  }

  if is_renamed and db.offers.count_by(it => it.version, id) > 0 {
    fail calls.invalid(
      "{was.title()} has offers, so it keeps its name. List the other as a new version instead."
    )
  }

  db.versions.put(id, row)
  edited = plans.read_version(db, user, id)
  if edited != was { history.record(edit db, edit tx, describe_edit(was, edited)) }
  edited.details()
}

export mutation remove(
  user: User,
  edit db: State,
  edit tx: Tx,
  id: Text,
  seen: Seen<VersionDetails>,
) {
  access.permit(user, :list_versions)
  version = plans.read_version(db, user, id)
  seen.check_unchanged(version.details())
  if db.pledges.count_by(it => it.version, id) > 0 {
    fail calls.invalid(
      "{version.title()} has pledges, so it stays on record. Take it out of its editions instead."
    )
  }

  if db.offers.count_by(it => it.version, id) > 0 {
    fail calls.invalid(
      "{version.title()} has offers, so it stays listed. Take it out of its editions instead."
    )
  }

  db.versions.remove(id)
  history.record(edit db, edit tx, "removed {version.title()}")
}

pub fn listed_as(db: State, version: Version) -> (Text, Version)? {
  db.versions.find(it => it.title, version.title_key())
}

// A name that's saved may stay as it is. If either half changes, the whole is a new name.
pub fn new_flaw(version: Version, saved: Version?) -> Flaw? {
  if saved?.package == version.package and saved?.number == version.number { return none }
  flaw(version.package) else try flaw(version.number)
}

fn checked_row(db: State, id: Str, details: VersionDetails) -> Version {
  row = Version {
    package: unicode.trim(details.package),
    number: unicode.trim(details.number),
    upstream_until: details.upstream_until,
    note: details.note,
    edition_ids: db.editions.all().keys().filter(edition_id => details.edition_ids.has(edition_id)),
  }

  if new_flaw(row, db.versions.get(id)) is some(found) { fail calls.invalid(found.reason) }

  if listed_as(db, row) is some((other_id, other)) and other_id != id {
    fail calls.invalid("{other.title()} is already listed. To put it in another edition, edit it.")
  }

  if not details.edition_ids.all(edition_id => db.editions.has(edition_id)) {
    fail calls.invalid("One of those editions has been removed. Close this form and begin again.")
  }

  row
}

fn describe_edit(was: plan.Version, edited: plan.Version) -> Text {
  var changes = List<Text>()
  if edited.title() != was.title() { changes.push("now called {edited.title()}") }
  if edited.upstream_until != was.upstream_until {
    changes.push(
      "upstream fixes through {edited.upstream_until.label()} (was {was.upstream_until.label()})"
    )
  }

  if edited.editions != was.editions {
    changes.push("in {edited.edition_names()} (was {was.edition_names()})")
  }

  if edited.note != was.note { changes.push("a new note") }
  "edited {was.title()}: {changes.join("; ")}"
}
