// Puts many package versions in an edition at once, from a list that a maintainer has pasted.
import calls { CallError }
import csv
import unicode
import server/backend { Tx, User }
import ../share/months { Month }
import ../share/names { PackageName, VersionNumber }
import ./access
import ./history
import ./state { State, Version }
import ./versions

// Returns how many versions the edition has gained. If any line is refused, none is saved.
export mutation add(user: User, edit db: State, edit tx: Tx, edition_id: Text, list: Text) -> Int {
  access.permit(user, :list_versions)
  edition = access.edition(db, user, edition_id)
  var gained = 0
  for index, line in list.lines() {
    if line.is_blank() or line.trim().starts_with("#") { continue }
    pasted = parse(line) else fail refusal(
      index,
      "Write a package, a version and a month, as in openssl 3.0 2026-09. If it has tabs or commas, it needs just those three columns.",
    )
    found = versions.listed_as(db, pasted)
    if versions.new_flaw(pasted, found?.1) is some(flaw) { fail refusal(index, flaw.reason) }

    (id, listed) = found else {
      db.versions.insert(tx.new_id(), Version { ..pasted, edition_ids: [edition_id] })
      gained += 1
      continue
    }

    if listed.upstream_until != pasted.upstream_until {
      fail refusal(
        index,
        "It's already listed with upstream fixes through {listed.upstream_until}. To change that, edit the version.",
      )
    }

    if listed.edition_ids.has(edition_id) { continue }
    db.versions.put(id, Version { ..listed, edition_ids: listed.edition_ids + [edition_id] })
    gained += 1
  }

  if gained > 0 {
    deed = "added {gained.with_noun("version", "versions")} to {edition.name}"
    history.record(edit db, edit tx, deed)
  }

  gained
}

fn refusal(index: Size, reason: Str) -> CallError {
  calls.invalid("Line {index + 1}: {reason}", field: "list")
}

fn parse(line: Str) -> Version? {
  trimmed = unicode.trim(line)
  if trimmed.has(',') or trimmed.has('\t') {
    // A comma may be followed by a tab that lines up the columns, so commas are tried first.
    return parse_columns(trimmed, ',') else try parse_columns(trimmed, '\t')
  }

  // Only the package can have several words here, since nothing shows where it ends.
  var words = unicode.words(trimmed)
  (month, number) = (try words.pop(), try words.pop())
  version_of(words.join(" "), number, month)
}

// Empty cells are left out, since several tabs may be there just to line up the columns.
fn parse_columns(line: Str, separator: csv.Separator) -> Version? {
  leniency = csv.Leniency { quotes: :allow_bare, trim_around_quotes: true }
  rows = csv.rows(csv.repair(line, separator, leniency), separator) catch _ { return none }
  [row] = rows else return none
  cells = row.map(cell => Text(unicode.trim(cell))).filter(cell => not cell.is_empty())
  [package, number, month] = cells else return none
  version_of(package, number, month)
}

fn version_of(package: Str, number: Str, month: Str) -> Version? {
  Version {
    package: try PackageName.of(package),
    number: try VersionNumber.of(number),
    upstream_until: try Month.read(month),
    note: "",
    edition_ids: [],
  }
}
