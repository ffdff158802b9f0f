// An edition's versions as they would be with a new promise, with the gaps that it opens marked.
import ../../share/coverage
import ../../share/offering
import ../../share/plan { Plan, Pledge, Version }
import ../../share/preview { Effect, Preview }
import ../../share/spans { Span }
import ../../src/account { Me }
import ./care { Care, Legend }
import ./chart { Bar, Chart, EditionLane, LaneHeading, VersionLane }

// A version with the new promise, and the pledges that its offers would become.
data Outlook { version: Version, taken_up: List<Pledge> }

fn outlooks(change: Preview, current: Plan) -> List<Outlook> {
  current.versions_in(change.edition.id).map(version => Outlook {
    version: preview.with_promise(version, change.edition.id, change.until),
    taken_up: offering.new_pledges(version, change.edition.id, change.until, current.this_month),
  })
}

pub view PreviewChart(change: Preview, current: Plan, me: Me) {
  live ahead = current.years_ahead()
  live period = Span { first: @ahead.first, last: max(@ahead.last, change.until) }.whole_years()
  live effects = Map.of(change.effects, effect => (effect.version_id, effect))
  live lanes = outlooks(change, current)
  live affected = @lanes.filter(lane => @effects.has(lane.version.id))
  live others = @lanes.filter(lane => not @effects.has(lane.version.id))

  <Legend cases={legend_for(change)} me={me} class="filters"/>
  <Chart label="Preview" period={@period} this_month={current.this_month}>
    <LaneHeading title="Our promises" figure="Now through"/>
    for edition in current.editions
        if edition.promised_until >= @period.first or edition.id == change.edition.id {
      <EditionLane edition={edition} period={@period}>
        if edition.id == change.edition.id { <ProposedBar change={change} period={@period}/> }
      </EditionLane>
    }
    if not @affected.is_empty() {
      <LaneHeading title="Gaps that this {verb_for(change)}" figure="Months"/>
    }
    for lane in @affected key lane.version.id row_height 32 {
      <AffectedLane
        lane={lane}
        effect={@effects.get(lane.version.id) else never}
        period={@period}
        my_id={me.id}
      />
    }
    if not @others.is_empty() {
      <LaneHeading title="Versions whose gaps stay the same" figure=""/>
    }
    for lane in @others key lane.version.id row_height 32 {
      <VersionLane
        version={lane.version}
        period={@period}
        my_id={me.id}
        figure={0}
        taken_up={lane.taken_up}
      />
    }
  </Chart>
}

fn legend_for(change: Preview) -> List<Care> {
  var cases: List<Care> = [:upstream, :pledged, :mine]
  if not change.take_ups.is_empty() { cases.push(:offered) }
  cases.push(:gap)
  if not change.is_shortening() { cases.push(:opened) }
  if change.is_shortening() or change.months_closed() > 0 { cases.push(:closed) }
  cases
}

fn verb_for(change: Preview) -> Text {
  if change.months_closed() == 0 { return "opens" }
  if change.months_opened() == 0 { "closes" } else { "opens or closes" }
}

view ProposedBar(change: Preview, period: Span) {
  ends = [change.edition.promised_until, change.until].sorted()
  first = ends[0].plus(1) else return
  span = spans.between(first, ends[1]) else return

  if change.is_shortening() {
    <Bar span={span} period={period} class="care-closed" label="Taken back: {span.label()}"/>
  } else {
    <Bar
      span={span}
      period={period}
      class="proposed"
      label="Extension: {span.label()}"
      caption="Extension"
    />
  }
}

view AffectedLane(lane: Outlook, effect: Effect, period: Span, my_id: Str) {
  live net = spans.total_length(effect.opened) - spans.total_length(effect.closed)

  <VersionLane
    version={lane.version}
    period={period}
    my_id={my_id}
    figure={@net}
    taken_up={lane.taken_up}
    closed={effect.closed}
  >
    for gap in effect.opened key Int(gap.first) {
      <Bar
        span={gap}
        period={period}
        class="care-opened"
        label="New gap: {gap.label()}"
        caption={gap.label()}
      />
    }
  </VersionLane>
}
