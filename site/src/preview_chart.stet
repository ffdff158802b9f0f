// An edition's versions as they would be with a new promise, with the gaps that it opens marked.
import ../../share/coverage
import ../../share/plan { Plan, Version }
import ../../share/preview { Effect, Preview }
import ../../share/spans { Span }
import ../../src/account { Me }
import ./care { Care, Legend }
import ./chart { Bar, Chart, EditionLane, LaneHeading, VersionLane }

pub view PreviewChart(change: Preview, current: Plan, me: Me) {
  live ahead = current.years_ahead()
  live period = Span { first: @ahead.first, last: max(@ahead.last, change.until) }.whole_years()
  live effects = Map.of(change.effects, effect => (effect.version_id, effect))
  live versions = current.versions_in(change.edition.id)
    .map(version => preview.afterward(version, change.edition.id, change.until, current.this_month))
  live affected = @versions.filter(version => @effects.has(version.id))
  live others = @versions.filter(version => not @effects.has(version.id))

  <Legend cases={legend_for(change)} me={me} class="filters"/>
  <Chart label="Preview" period={@period} this_month={current.this_month}>
    <LaneHeading title="Our promises" figure="Now through"/>
    for edition in current.editions
        if edition.promised_until >= @period.first or edition.id == change.edition.id {
      <EditionLane edition={edition} period={@period}>
        if edition.id == change.edition.id { <ProposedBar change={change} period={@period}/> }
      </EditionLane>
    }
    if not @affected.is_empty() {
      <LaneHeading title="Gaps that this {verb_for(change)}" figure="Months"/>
    }
    for version in @affected row_height 32 {
      <AffectedLane
        version={version}
        effect={@effects.get(version.id) else never}
        period={@period}
        my_id={me.id}
      />
    }
    if not @others.is_empty() {
      <LaneHeading title="Versions whose gaps stay the same" figure=""/>
    }
    for version in @others row_height 32 {
      <VersionLane version={version} period={@period} my_id={me.id} figure={0}/>
    }
  </Chart>
}

fn legend_for(change: Preview) -> List<Care> {
  var cases: List<Care> = [:upstream, :pledged, :mine]
  if not change.take_ups.is_empty() { cases.push(:offered) }
  cases.push(:gap)
  if not change.is_shortening() { cases.push(:opened) }
  if change.is_shortening() or change.months_closed() > 0 { cases.push(:closed) }
  cases
}

fn verb_for(change: Preview) -> Text {
  if change.months_closed() == 0 { return "opens" }
  if change.months_opened() == 0 { "closes" } else { "opens or closes" }
}

view ProposedBar(change: Preview, period: Span) {
  ends = [change.edition.promised_until, change.until].sorted()
  first = ends[0].plus(1) else return
  span = spans.between(first, ends[1]) else return

  if change.is_shortening() {
    <Bar span={span} period={period} class="care-closed" label="Taken back: {span.label()}"/>
  } else {
    <Bar
      span={span}
      period={period}
      class="proposed"
      label="Extension: {span.label()}"
      caption="Extension"
    />
  }
}

view AffectedLane(version: Version, effect: Effect, period: Span, my_id: Str) {
  live net = spans.total_length(effect.opened) - spans.total_length(effect.closed)

  <VersionLane version={version} period={period} my_id={my_id} figure={@net} closed={effect.closed}>
    for gap in effect.opened key Int(gap.first) {
      <Bar
        span={gap}
        period={period}
        class="care-opened"
        label="New gap: {gap.label()}"
        caption={gap.label()}
      />
    }
  </VersionLane>
}
