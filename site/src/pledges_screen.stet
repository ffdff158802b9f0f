// Who has pledged what, and how many versions each of them covers at a time.
import fields
import extra/data_table { DataTable }
import ../../share/coverage
import ../../share/plan { Plan, Pledge }
import ../../share/spans { Span }
import ../../src/account { Me }
import ../../src/plans
import ./chart { Chart, LaneHeading, WorkloadLane }
import ./layout { Shell }
import ./offers_table { offer_rows, OffersTable }
import ./pledge_list { remark, WithdrawButton }

// `covering` is the part of the pledge that's still to come, and that we need and can count on.
data PledgeRow {
  pledge: Pledge,
  version_id: Text,
  title: Text,
  first_label: Text,
  last_label: Text,
  covering: List<Span>,
  months_left: Int,
  remark: Text,
}

pub PledgeRow is fields.Fields

fn rows_of(current: Plan) -> List<PledgeRow> {
  var rows = List<PledgeRow>()
  for version in current.versions {
    for pledge in version.pledges {
      covering = coverage.covered_by(pledge, version, current.this_month)
      rows.push(PledgeRow {
        pledge,
        version_id: version.id,
        title: version.title(),
        first_label: pledge.span.first.label(),
        last_label: pledge.span.last.label(),
        covering,
        months_left: spans.total_length(covering),
        remark: remark(pledge, version, current.this_month) else "",
      })
    }
  }

  rows
}

view PledgesScreen() at "/pledges" in Shell {
  live me = await Server.account.me()
  live current = await Server.plans.current()
  live rows = rows_of(@current).sorted_by(
    row => (
      row.pledge.maintainer_id != @me.id,
      row.pledge.maintainer[..],
      Int(row.pledge.span.first),
    )
  )
  live my_offers = offer_rows(@current, offer => offer.maintainer_id == @me.id)

  <title>"Pledges"</title>
  <header>
    <hgroup><h1>"Pledges"</h1><p>"Who covers what, and who is stretched thin."</p></hgroup>
  </header>
  if @rows.is_empty() {
    <p class="empty">
      "Nobody has pledged yet. A maintainer pledges from a package version's page."
    </p>
  } else {
    <Workloads rows={@rows} current={@current} my_id={@me.id}/>
    <section>
      <h2>"Every pledge"</h2>
      <PledgesTable rows={@rows} current={@current} me={@me}/>
    </section>
  }
  if not @my_offers.is_empty() {
    <section>
      <hgroup>
        <h2>"Your offers"</h2>
        <p>"These aren't pledges. An offer holds you to nothing until its edition is extended."</p>
      </hgroup>
      <OffersTable rows={@my_offers} me={@me}/>
    </section>
  }
}

data Workload { name: Text, stretches: List<Span> = [] }

// By the maintainer's id, since two may have the same name.
fn workloads_of(rows: [PledgeRow]) -> Map<Text, Workload> {
  var workloads = Map<Text, Workload>()
  for row in rows {
    if row.covering.is_empty() { continue }
    edit workload =
      workloads.get_or_insert(row.pledge.maintainer_id, Workload { name: row.pledge.maintainer })
    workload.stretches.extend(row.covering)
  }

  workloads
}

view Workloads(rows: [PledgeRow], current: Plan, my_id: Str) {
  live period = current.years_ahead()

  <Chart label="Workloads" period={@period} this_month={current.this_month}>
    <LaneHeading title="Versions that each maintainer covers at a time" figure="Months in all"/>
    for id, workload in workloads_of(rows) key id {
      <WorkloadLane
        name={workload.name}
        stretches={workload.stretches}
        period={@period}
        is_me={id == my_id}
      />
    }
  </Chart>
}

view PledgesTable(rows: List<PledgeRow>, current: Plan, me: Me) {
  live columns = [
    data_table.column("title", "Package version"),
    data_table.column("pledge.maintainer", "Maintainer", filter: true),
    data_table.column("pledge.span.first", "From", also_shows: ["first_label"]),
    data_table.column("pledge.span.last", "Through", also_shows: ["last_label"]),
    data_table.column("months_left", "Months to cover"),
    data_table.column("remark", "Remark", cell_class: "wrap"),
    data_table.actions_column("Withdraw", width: 110),
  ]
  live table = data_table.table(rows, row => row.pledge.id, @columns)

  <DataTable table={@table} label="Pledges">
    view cell(row, field) {
      match field {
        "title" => <a href="/packages/{row.version_id}">{row.title}</a>
        "pledge.span.first" => "{row.first_label}"
        "pledge.span.last" => "{row.last_label}"
        "actions" => <WithdrawButton
          pledge={row.pledge}
          title={row.title}
          this_month={current.this_month}
          me={me}
        />
        else => "{@table.cell_text(row, field)}"
      }
    }
  </DataTable>
}
