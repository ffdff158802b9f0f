// Every month of one version, with a row for each year. A maintainer picks months here.
import ../../share/coverage
import ../../share/months { Month }
import ../../share/plan { Pledge, Version }
import ../../share/spans { Span }
import ../../src/account { Me }
import ./care { Care, Legend }

pub view Calendar(
  version: Version,
  alone: Span,
  this_month: Month,
  me: Me,
  chosen: Span?,
  on.pick: Month,
) {
  <div class="calendar" role="group" aria-label="Months of {version.title()}">
    for month in alone.whole_years().months() key Int(month) {
      if month.number_in_year() == 1 { <b>"{month.year()}"</b> }
      pledges = pledges_in(version, month)
      care = care_in(version, month, me.id)
      description = describe(month, care, pledges)
      <button
        type="button"
        class="plain month care-{care.name}"
        class.past={month < this_month}
        class.chosen={chosen?.has(month) == true}
        aria-current={if month == this_month { "date" }}
        aria-label={description}
        data-tip={description}
        disabled={not (me.allowed.has(:pledge) and alone.has(month) and month >= this_month)}
        on.click={on.pick(month)}
      >
        {month.short_name()}
      </button>
    }
  </div>
  <Legend cases={[:upstream, :pledged, :mine, :gap, :unpromised]} me={me}/>
}

fn pledges_in(version: Version, month: Month) -> List<Pledge> {
  claim result == version.pledges.filter(pledge => coverage.stands_for(pledge, month))

  only = Span { first: month, last: month }
  version.pledges.filter(pledge => spans.cover(coverage.standing(pledge, only), month))
}

fn care_in(version: Version, month: Month, my_id: Str) -> Care {
  claim (result is :gap) == coverage.is_gap(version, month)
  claim (result is :gap | :pledged | :mine) == coverage.is_alone(version, month)
  claim (result is :mine)
    == (coverage.is_alone(version, month) and any pledge in version.pledges {
      pledge.maintainer_id == my_id and coverage.stands_for(pledge, month)
    })

  if month <= version.upstream_until { return :upstream }
  if coverage.alone(version)?.has(month) != true { return :unpromised }
  pledges = pledges_in(version, month)
  if pledges.is_empty() { return :gap }
  if pledges.any(pledge => pledge.maintainer_id == my_id) { :mine } else { :pledged }
}

fn describe(month: Month, care: Care, pledges: [Pledge]) -> Text {
  if care is not (:pledged | :mine) { return "{month.label()}: {care.label}" }
  "{month.label()}: Pledged by {pledges.map(pledge => pledge.maintainer).join(" and ")}"
}
