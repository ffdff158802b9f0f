import ./coverage { version_with }
import ./months { month }
import ./spans { span }

fn plan_with(version: Version) -> Plan {
  Plan { this_month: month("2027-03"), editions: version.editions, versions: [version] }
}

// Previews a change to the version's first edition.
fn preview_of(version: Version, until: Str) -> Preview {
  Preview(plan_with(version), version.editions[0], month(until))
}

test "a pledge that runs to the edition's end isn't stretched" {
  version = version_with("2027-09", ["2028-06"], [span("2027-10", "2028-06")])
  expect preview_of(version, "2028-12").effects
    == [Effect { version_id: "openssl", opened: [span("2028-07", "2028-12")], closed: [] }]
}

test "months that another edition already needs aren't new gaps" {
  version = version_with("2027-09", ["2028-06", "2028-12"])
  expect preview_of(version, "2028-12").effects.is_empty()
  expect preview_of(version, "2029-02").months_opened() == 2
  expect first_new_gap(plan_with(version), version.editions[0]) == month("2029-01")
}

test "extending an edition that has ended opens gaps from the present month on" {
  expect preview_of(version_with("2025-01", ["2026-06"]), "2027-04").months_opened() == 2
}

test "shortening closes only the gaps that no other edition needs" {
  version = version_with("2027-09", ["2028-12", "2028-06"], [span("2028-11", "2028-12")])
  expect preview_of(version, "2028-01").effects
    == [Effect { version_id: "openssl", opened: [], closed: [span("2028-07", "2028-10")] }]
}
