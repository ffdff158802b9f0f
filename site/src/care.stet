// Who looks after a version in a month. The calendar and the timeline draw each case alike, with
// the class `care-` and its name.
import ../../src/account { Me }

pub table Care | label: Str {
  upstream     | "Upstream fixes it"
  pledged      | "Pledged"
  mine         | "Pledged by you"
  offered      | "Offered"
  gap          | "Gap"
  unpromised   | "Not promised"
  opened       | "New gap"
  closed       | "Closed gap"
}

pub view Legend(cases: [Care], me: Me, ...ul) {
  <ul class="legend" aria-label="Legend" ...>
    for care in cases if care != :mine or me.allowed.has(:pledge) {
      <li><span class="swatch care-{care.name}"></span>{care.label}</li>
    }
  </ul>
}
