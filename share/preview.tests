import ./coverage { version_with }
import ./months { month }
import ./spans { span }

fn plan_with(version: Version) -> Plan {
  Plan { this_month: month("2027-03"), editions: version.editions, versions: [version] }
}

// Previews a change to the version's first edition.
fn preview_of(version: Version, until: Str) -> Preview {
  Preview(plan_with(version), version.editions[0], month(until))
}

test "a pledge that runs to the edition's end isn't stretched" {
  version = version_with("2027-09", ["2028-06"], [span("2027-10", "2028-06")])
  expect preview_of(version, "2028-12").effects
    == [Effect { version_id: "openssl", opened: [span("2028-07", "2028-12")], closed: [] }]
}

test "months that another edition already needs aren't new gaps" {
  version = version_with("2027-09", ["2028-06", "2028-12"])
  expect preview_of(version, "2028-12").effects.is_empty()
  expect preview_of(version, "2029-02").months_opened() == 2
  expect first_new_gap(plan_with(version), version.editions[0]) == month("2029-01")
}

test "extending an edition that has ended opens gaps from the present month on" {
  expect preview_of(version_with("2025-01", ["2026-06"]), "2027-04").months_opened() == 2
}

test "shortening closes only the gaps that no other edition needs" {
  version = version_with("2027-09", ["2028-12", "2028-06"], [span("2028-11", "2028-12")])
  expect preview_of(version, "2028-01").effects
    == [Effect { version_id: "openssl", opened: [], closed: [span("2028-07", "2028-10")] }]
}

test "a preview has each version that's affected, and the first new gap is the soonest of theirs" {
  pledged = version_with("2027-09", ["2028-06"], [span("2028-07", "2028-10")])
  var current = plan_with(pledged)
  current.versions.extend([
    Version { ..version_with("2027-01", ["2027-12"]), id: "in another edition" },
    Version { ..version_with("2028-08", ["2028-06"]), id: "zlib" },
    Version { ..version_with("2028-12", ["2028-06"]), id: "outlasts it" },
  ])

  proposal = Preview(current, current.editions[0], month("2028-12"))
  expect proposal.effects.map(effect => effect.version_id) == ["openssl", "zlib"]
  expect proposal.months_opened() == 2 + 4
  expect first_new_gap(current, current.editions[0]) == month("2028-09")
}

test "each pledge is called on for just its own part of the months that are added" {
  pledges = [
    span("2027-10", "2028-06"),
    span("2028-05", "2028-07"),
    span("2028-07", "2029-06"),
    span("2028-12", "2028-12"),
    span("2029-01", "2029-06"),
  ]
  version = version_with("2027-09", ["2028-03", "2028-06"], pledges)
  expect preview_of(version, "2028-12").call_ups.map(it => it.months)
    == [[span("2028-07", "2028-07")], [span("2028-07", "2028-12")], [span("2028-12", "2028-12")]]
  expect preview_of(version, each("2027-12", "2028-03", "2028-06")).call_ups.is_empty()
}

test "nobody is called on for a month that has passed, or that upstream still fixes" {
  (upstream_until, first) = each(("2025-01", "2027-03"), ("2027-05", "2027-06"))
  ended = version_with(upstream_until, ["2026-06"], [span("2026-01", "2027-12")])
  expect preview_of(ended, "2027-08").call_ups.map(it => it.months) == [[span(first, "2027-08")]]
}

test "no extension opens a gap if upstream lasts to the calendar's end" {
  (lasting, nearly) = (version_with("2099-12", ["2028-06"]), version_with("2099-11", ["2028-06"]))
  expect first_new_gap(plan_with(lasting), lasting.editions[0]) is none
  expect first_new_gap(plan_with(nearly), nearly.editions[0]) == month("2099-12")
}
