// What would happen if an edition were promised through another month.
import ./coverage { is_alone, is_gap, is_pledged }
import ./months { Month }
import ./plan { Edition, Plan, Version }
import ./spans { Span, cover }

// The gaps that the change would open or close in one version, from the present month on.
pub data Effect { version_id: Text, opened: List<Span>, closed: List<Span> }

// `edition` is as it's promised now. A version whose gaps would stay the same has no Effect.
pub data Preview { edition: Edition, until: Month, effects: List<Effect> }

pub fn Preview.new(current: Plan, edition: Edition, until: Month) -> Preview {
  var effects = current.versions_in(edition.id)
    .map(version => effect_on(version, edition.id, until, current.this_month))
  effects.retain(effect => not (effect.opened.is_empty() and effect.closed.is_empty()))
  Preview { edition, until, effects }
}

pub fn Preview.is_shortening(self) -> Bool { @until < @edition.promised_until }
pub fn Preview.months_opened(self) -> Int { @effects.sum(it => spans.total_length(it.opened)) }
pub fn Preview.months_closed(self) -> Int { @effects.sum(it => spans.total_length(it.closed)) }

pub fn effect_on(version: Version, edition_id: Str, until: Month, start: Month) -> Effect {
  // A gap opens just where neither upstream, a promise that we've already made nor a pledge
  // reaches.
  claim every month: Month {
    cover(result.opened, month)
      == ((any edition in version.editions { edition.id == edition_id })
        and start <= month <= until
        and month > version.upstream_until
        and not is_alone(version, month)
        and not is_pledged(version, month))
  }

  changed = with_promise(version, edition_id, until)
  Effect {
    version_id: version.id,
    opened: gaps_only_in(changed, version, start),
    closed: gaps_only_in(version, changed, start),
  }
}

// The version as it would be. Its pledges stay as they were made.
pub fn with_promise(version: Version, edition_id: Str, until: Month) -> Version {
  claim result.pledges == version.pledges

  editions = version.editions.map(edition => if edition.id == edition_id {
    Edition { ..edition, promised_until: until }
  } else {
    edition
  })

  Version { ..version, editions }
}

fn gaps_only_in(version: Version, other: Version, start: Month) -> List<Span> {
  claim every month: Month {
    cover(result, month) == (month >= start and is_gap(version, month) and not is_gap(other, month))
  }

  needed = coverage.alone_since(version, start) else return []
  needed.without(coverage.pledged(version) + coverage.gaps(other, start))
}

// The first month in which extending the edition would open a gap, or none if it never would.
pub fn first_new_gap(current: Plan, edition: Edition) -> Month? {
  Preview(current, edition, months.latest).effects.filter_map(it => it.opened.first()?.first).min()
}
