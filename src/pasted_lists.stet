// Puts many package versions in an edition at once, from a list that a maintainer has pasted.
import calls { CallError }
import server/backend { Tx, User }
import ../share/months { Month }
import ../share/plan { PackageName, VersionNumber }
import ./access
import ./history
import ./state { State, Version }
import ./versions

// Returns how many versions the edition has gained. If any line is refused, none is saved.
export mutation add(user: User, edit db: State, edit tx: Tx, edition_id: Text, list: Text) -> Int {
  access.permit(user, :list_versions)
  edition = access.edition(db, user, edition_id)
  var gained = 0
  for index, line in list.lines() {
    if line.is_blank() or line.trim().starts_with("#") { continue }
    pasted = parse(line)
      else fail refusal(index, "Write a package, a version and a month, as in openssl 3.0 2026-09.")
    (id, listed) = versions.listed_as(db, pasted) else {
      db.versions.insert(tx.new_id(), Version { ..pasted, edition_ids: [edition_id] })
      gained += 1
      continue
    }

    if listed.upstream_until != pasted.upstream_until {
      fail refusal(
        index,
        "It's already listed with upstream fixes through {listed.upstream_until}. To change that, edit the version.",
      )
    }

    if listed.edition_ids.has(edition_id) { continue }
    db.versions.put(id, Version { ..listed, edition_ids: listed.edition_ids + [edition_id] })
    gained += 1
  }

  if gained > 0 {
    deed = "added {gained.with_noun("version", "versions")} to {edition.name}"
    history.record(edit db, edit tx, deed)
  }

  gained
}

fn refusal(index: Size, reason: Str) -> CallError {
  calls.invalid("Line {index + 1}: {reason}", field: "list")
}

// The parts may be separated by spaces, commas or a spreadsheet's tabs.
fn parse(line: Str) -> Version? {
  spaced = line.replace(",", " ")
  var words = spaced.words().list()
  upstream_until = try Month.read(try words.pop())
  number = try VersionNumber.of(try words.pop())
  package = try PackageName.of(words.join(" "))
  Version { package, number, upstream_until, note: "", edition_ids: [] }
}
