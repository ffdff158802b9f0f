// The parts of a chart of months. Each lane has a label, a track that spans `period`, and a figure.
import ../../share/coverage { Load }
import ../../share/months { Month }
import ../../share/plan { Edition, Pledge, Version }
import ../../share/spans { Span }
import ./care { Care }
import ./figures { version_count }

// More than this wouldn't fit across a phone.
const max_year_labels = 9

// A label's package is cut short to make room for a version number of up to this many characters.
const max_kept_number = 12

// The period has to be whole years.
pub view Chart(label: Str, period: Span, this_month: Month, children: view()) {
  live years = period.length() / 12
  live years_per_label = @years.ceil_div(max_year_labels)

  <div
    class="chart"
    role="group"
    aria-label={label}
    style.--years="{@years}"
    style.--now="{offset(this_month, period)}%"
  >
    <div class="lane axis">
      <div class="years">
        for year in period.first.year()..=period.last.year() by @years_per_label {
          <span style.width="{percent(@years_per_label, @years)}%">"{year}"</span>
        }
      </div>
    </div>
    children()
  </div>
}

pub view LaneHeading(title: Str, figure: Str) {
  <div class="lane-heading"><h3>{title}</h3><span>{figure}</span></div>
}

pub view EditionLane(edition: Edition, period: Span, children: view()) {
  <div class="lane edition-lane">
    <a href="/editions/{edition.id}" data-tip={edition.name}>{edition.name}</a>
    <div class="track">
      if spans.between(period.first, edition.promised_until) is some(promised) {
        <Bar
          span={promised}
          period={period}
          class="promise"
          label="Promised through {edition.promised_until.label()}"
        />
      }
      children()
    </div>
    <span class="lane-figure">{edition.promised_until.label()}</span>
  </div>
}

// A column for each month, as tall as the number of versions that are carried alone in it.
pub view LoadLane(versions: [Version], period: Span) {
  live loads = coverage.load_by_month(versions, period)
  live peak = @loads.map(load => load.alone).max() else 0

  <div class="lane load-lane">
    <span class="muted">"Versions that we carry alone in each month"</span>
    <div class="track">
      for i, month in period.months() key i {
        <LoadColumn month={month} load={@loads[i]} peak={max(@peak, 1)}/>
      }
    </div>
    <span class="lane-figure">{version_count(@peak)}</span>
  </div>
}

view LoadColumn(month: Month, load: Load, peak: Int) {
  live label = "{month.label()}: {load.alone} alone, {load.unpledged} in gaps"

  <div class="column" role="img" aria-label={@label} data-tip={@label}>
    <span class="care-gap" style.height="{percent(load.unpledged, peak)}%"></span>
    <span class="care-pledged" style.height="{percent(load.pledged(), peak)}%"></span>
  </div>
}

// One maintainer's lane, with a bar for each stretch in which their number of versions is steady.
pub view WorkloadLane(name: Str, stretches: [Span], period: Span, is_me: Bool) {
  <div class="lane workload-lane">
    <b data-tip={name}>{name}</b>
    <div class="track">
      for (span, count) in spans.layers(stretches, period) key Int(span.first) {
        <Bar
          span={span}
          period={period}
          class={if is_me { "care-mine" } else { "care-pledged" }}
          style.--layers="{count}"
          label="{name}: {version_count(count)} in {span.label()}"
          caption="{count}"
        />
      }
    </div>
    <span class="lane-figure">"{spans.total_length(stretches)}"</span>
  </div>
}

// In a preview, `taken_up` are the pledges that its offers would become, and `closed` are the gaps
// that would close. `children` is drawn over the version's own bars.
pub view VersionLane(
  version: Version,
  period: Span,
  my_id: Str,
  figure: Int,
  taken_up: [Pledge] = [],
  closed: [Span] = [],
  children: view(),
) {
  <div class="lane version-lane">
    <a
      href="/packages/{version.id}"
      class.keeps-number={version.number.char_count() <= max_kept_number}
      data-tip="{version.title()} · In {version.edition_names()}"
    >
      <span class="version-package">{version.package}</span>
      " "
      <span class="version-number">{version.number}</span>
    </a>
    <div class="track">
      for number, tier in in_tiers(stretches_of(version, taken_up, closed, period, my_id))
          key number {
        <div class="tier">
          for i, stretch in tier key i {
            <Bar
              span={stretch.span}
              period={period}
              class="care-{stretch.care.name}"
              label={stretch.label}
              caption={stretch.caption}
            />
          }
        </div>
      }
      children()
    </div>
    <span class="lane-figure" class.danger={figure > 0}>"{figure}"</span>
  </div>
}

data Stretch { span: Span, care: Care, label: Text, caption: Text = "" }

fn stretches_of(
  version: Version,
  taken_up: [Pledge],
  closed: [Span],
  period: Span,
  my_id: Str,
) -> List<Stretch> {
  var found = List<Stretch>()
  if spans.between(period.first, version.upstream_until) is some(span) {
    found.push(Stretch { span, care: :upstream, label: "Upstream through {span.last.label()}" })
  }

  offered = taken_up.map(pledge => pledge.span)
  for gap in coverage.gaps(version, version.upstream_until).flat_map(gap => gap.without(offered)) {
    found.push(Stretch { span: gap, care: :gap, label: "Gap: {gap.label()}" })
  }

  for pledge in version.pledges {
    care: Care = if pledge.maintainer_id == my_id { :mine } else { :pledged }
    for span in coverage.covered_by(pledge, version, version.upstream_until) {
      label = "{pledge.maintainer}: {span.label()}"
      found.push(Stretch { span, care, label, caption: pledge.maintainer })
    }
  }

  for pledge in taken_up {
    label = "Offered by {pledge.maintainer}: {pledge.span.label()}"
    found.push(Stretch { span: pledge.span, care: :offered, label, caption: pledge.maintainer })
  }

  for gap in closed {
    found.push(Stretch {
      span: gap,
      care: :closed,
      label: "Closed gap: {gap.label()}",
      caption: gap.label(),
    })
  }

  found.filter(stretch => stretch.span.overlap(period) is not none)
}

// Puts each in the first tier that has room for it, so that no bar hides where another ends.
fn in_tiers(stretches: [Stretch]) -> List<List<Stretch>> {
  var tiers = List<List<Stretch>>()
  for stretch in stretches {
    match tiers.find_where(tier => tier.all(other => other.span.overlap(stretch.span) is none)) {
      some(free) => tiers[free].push(stretch)
      none => tiers.push([stretch])
    }
  }

  tiers
}

pub view Bar(span: Span, period: Span, label: Str, caption: Str = "", ...div) {
  if span.overlap(period) is some(shown) {
    <div
      class="bar"
      role="img"
      aria-label={label}
      data-tip={label}
      style.left="{offset(shown.first, period)}%"
      style.width="{percent(shown.length(), period.length())}%"
      ...
    >
      {caption}
    </div>
  }
}

fn offset(month: Month, period: Span) -> F64 {
  percent(Int(month) - Int(period.first), period.length())
}

fn percent(part: Int, whole: Int) -> F64 { 100.0 * F64(part) / F64(whole) }
