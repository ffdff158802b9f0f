// Why the months that a preview opens and closes add up to the change in the plan's gaps.
part of preview

spec fn change_in_gaps(version: Version, edition_id: Str, until: Month, start: Month) -> Int {
  months_in_gaps_afterward(version, edition_id, until, start) - months_in_gaps(version, start)
}

proof fn gaps_after(version: Version, edition_id: Str, until: Month) {
  claim every month: Month {
    Int(would_be_gap(version, edition_id, until, month))
      == Int(is_gap(version, month))
        + Int(opens(version, edition_id, until, month))
        - Int(closes(version, edition_id, until, month))
  }
}

proof fn effect_adds_up(
  effect: Effect,
  version: Version,
  edition_id: Str,
  until: Month,
  start: Month,
) {
  require effect.is_exact(version, edition_id, until, start)
  claim spans.total_length(effect.opened) - spans.total_length(effect.closed)
    == change_in_gaps(version, edition_id, until, start)

  gaps_after(version, edition_id, until)
}

proof fn effects_add_up(
  effects: [Effect],
  versions: [Version],
  edition_id: Str,
  until: Month,
  start: Month,
) {
  require effects.size == versions.size
    and every i, effect in effects { effect.is_exact(versions[i], edition_id, until, start) }
  claim effects.sum(it => spans.total_length(it.opened))
      - effects.sum(it => spans.total_length(it.closed))
    == versions.sum(version => change_in_gaps(version, edition_id, until, start))

  if effects.size > 0 {
    last = effects.size - 1
    effects_add_up(effects[..last], versions[..last], edition_id, until, start)
    effect_adds_up(effects[last], versions[last], edition_id, until, start)
  }
}

proof fn goes_one_way(
  effect: Effect,
  version: Version,
  edition: Edition,
  until: Month,
  start: Month,
) {
  require version.agrees_with(edition) and effect.is_exact(version, edition.id, until, start)
  claim if until < edition.promised_until {
    effect.opened.is_empty()
  } else {
    every month: Month {
      if cover(effect.closed, month) {
        month >= start and is_taken_up(version, edition.id, until, month)
      }
    }
  }

  // A list that isn't empty covers some month, which the change would have to open.
  prove if effect.opened.first() is some(span) { cover(effect.opened, span.first) }
}
