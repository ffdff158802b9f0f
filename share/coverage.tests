import ./months { month }
import ./plan { Edition }
import ./spans { span }

// Each edition's id is its last month.
pub fn version_with(upstream_until: Str, promises: [Str], pledges: [Span] = []) -> Version {
  Version {
    id: "openssl",
    package: "openssl",
    number: "3.0",
    upstream_until: month(upstream_until),
    editions: promises.map(until => Edition {
      id: until,
      name: "Basalt",
      promised_until: month(until),
    }),
    pledges: pledges.map(it => Pledge {
      id: "",
      maintainer_id: "ann",
      maintainer: "Ann",
      span: it,
    }),
  }
}

test "a shared version is carried once, through the latest of its editions" {
  shared = version_with("2027-09", ["2028-03", "2028-12", "2028-06"])
  expect alone(shared) == span("2027-10", "2028-12")
  expect load(shared, month("2027-03")) == Load { alone: 15, unpledged: 15 }
}

test "nothing is carried if upstream lasts as long, or if no edition has it" {
  expect alone(version_with("2028-06", ["2028-06"])) is none
  expect alone(version_with("2099-12", ["2099-12"])) is none
  expect alone(version_with("2020-01", [])) is none
  expect alone(version_with("2028-05", ["2028-06"])) == span("2028-06", "2028-06")
}

test "a month that two people pledge counts once, and a spare month not at all" {
  pledges = [span("2027-06", "2027-12"), span("2027-11", "2028-01"), span("2028-06", "2029-01")]
  version = version_with("2027-09", ["2028-06"], pledges)
  expect gaps(version, month("2027-03")) == [span("2028-02", "2028-05")]
  expect load(version, month("2027-03")).pledged() == 5
  expect load(version, month("2028-03")) == Load { alone: 4, unpledged: 3 }
}

test "a pledge covers nothing from the month that it lapses" {
  var version = version_with("2027-09", ["2028-06"], [span("2027-10", "2028-06")])
  version.pledges[0].lapses = month("2028-02")
  expect gaps(version, month("2027-03")) == [span("2028-02", "2028-06")]
}

test "a pledge doesn't cover its maker's absences, wherever they fall" {
  var version = version_with("2027-02", ["2028-06"], [span("2027-03", "2028-06")])
  version.pledges[0].absences = [
    span("2027-09", "2027-09"), span("2026-01", "2026-05"), span("2027-01", "2027-04"),
  ]
  version.pledges[0].lapses = month("2028-02")
  expect covered_by(version.pledges[0], version, month("2027-01"))
    == [span("2027-05", "2027-08"), span("2027-10", "2028-01")]
  expect gaps(version, month("2027-01"))
    == [span("2027-03", "2027-04"), span("2027-09", "2027-09"), span("2028-02", "2028-06")]
}

test "each month's load counts each version once" {
  versions = [
    version_with("2027-01", ["2027-03", "2027-04"], [span("2027-03", "2027-03")]),
    version_with("2027-02", ["2027-03"]),
  ]
  expect load_by_month(versions, span("2027-01", "2027-05")).map(it => (it.alone, it.unpledged))
    == [(0, 0), (1, 1), (2, 1), (1, 1), (0, 0)]
}

test "an edition's figures leave out other editions' versions, and their later months" {
  shared = version_with("2027-09", ["2028-03", "2028-12"], [span("2028-02", "2028-08")])
  versions = [copy shared, version_with("2027-01", ["2028-12"])]
  current = Plan { this_month: month("2027-03"), editions: shared.editions, versions }
  scope = current.for_edition(shared.editions[0])
  expect total_load(scope.versions, month("2027-03")) == Load { alone: 6, unpledged: 4 }
  expect total_load(scope.versions, month("2028-04")) == Load {}
}

type Offset = Int where 0 <= it <= 23

test "the totals match a count of single months" (
  upstream: Offset,
  promises: List<Offset>,
  pledges: List<(Offset, Offset)>,
  start: Offset,
) {
  calendar = span("2027-01", "2028-12").months()
  ends: List<Text> = promises.map(offset => "{calendar[offset]}")
  stretches = pledges.filter_map(((first, last)) => spans.between(calendar[first], calendar[last]))
  version = version_with("{calendar[upstream]}", ends.map(end => end[..]), stretches)

  var expected = Load {}
  for offset in start..=23 {
    if offset <= upstream or promises.all(last => last < offset) { continue }
    expected.alone += 1
    if not pledges.any(((first, last)) => first <= offset <= last) { expected.unpledged += 1 }
  }

  expect load(version, calendar[start]) == expected
  monthly = load_by_month([version], Span { first: calendar[start], last: calendar[23] })
  expect monthly.sum(it => it.alone) == expected.alone
  expect monthly.sum(it => it.unpledged) == expected.unpledged
}

expect Load { alone: 1000, unpledged: 1 }.percent_pledged() == 99
