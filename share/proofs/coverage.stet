// Why the figures that are worked out from spans count each version once a month.
part of coverage

pub proof fn alone_months_are_counted(version: Version, start: Month) {
  claim (alone_since(version, start)?.length() else 0) == months_alone(version, start)

  if alone_since(version, start) is some(span) { spans.length_counts_months(span) }
}

proof fn each_is_carried_once(versions: [Version], month: Month) {
  claim versions.filter_map(alone).count(span => span.has(month))
    == versions.count(version => is_alone(version, month))

  if versions.size > 0 { each_is_carried_once(versions[..versions.size - 1], month) }
}

proof fn each_is_open_once(versions: [Version], start: Month, month: Month) {
  require start <= month and every version in versions { gaps(version, start) returns _ }
  claim versions.flat_map(version => gaps(version, start)).count(span => span.has(month))
    == versions.count(version => is_gap(version, month))

  if versions.last() is some(latest) {
    each_is_open_once(versions[..versions.size - 1], start, month)
    spans.only_one_has(gaps(latest, start), month)
  }
}

proof fn own_share(edition: Edition, version: Version, start: Month) {
  require version.agrees_with(edition)

  spec share = version.needed_through(edition.promised_until)
  claim own_months(edition, version, start)
    == if version.is_in(edition.id) { months_alone(share, start) } else { 0 }
  claim own_months_in_gaps(edition, version, start)
    == if version.is_in(edition.id) { months_in_gaps(share, start) } else { 0 }

  if version.is_in(edition.id) {
    prove every month: Month {
      is_alone(share, month) == is_needed_by(edition, version, month)
    }

    prove every month: Month { is_pledged(share, month) == is_pledged(version, month) }
  }
}
