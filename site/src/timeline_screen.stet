// The first screen, which charts the months that the group carries each version alone.
import text_search
import unicode
import ../../share/coverage { next_gap }
import ../../share/months { Month }
import ../../share/plan { Plan, Version }
import ../../src/account
import ../../src/plans
import ./care { Legend }
import ./chart { Chart, EditionLane, LaneHeading, LoadLane, VersionLane }
import ./edition_parts { ProposalNotice }
import ./figures { all_clear, Figure, LoadFigures }
import ./layout { Shell }

table Showing | label: Str {
  everything  | "Any coverage"
  gaps        | "With gaps"
  mine        | "Pledged by you"
}

// The filters are kept in the address, so a link shows someone else the same chart.
view TimelineScreen(
  edit search: Text = "",
  edit edition: Text = "",
  edit show: Showing = :everything,
) at "/" in Shell {
  live me = await Server.account.me()
  live current = await Server.plans.current()
  live chosen = @current.edition(@edition)
  live scope = @chosen.map(it => @current.for_edition(it)) else @current
  live wanted = single_spaced(@search)
  live has_match = @current.versions.any(version => matches(version, @wanted))
  live shown = @scope.versions.filter(
    version => matches(version, @wanted) and is_shown(version, @show, @me.id, @current.this_month)
  )

  <title>"Timeline"</title>
  <header>
    <hgroup>
      <h1>"Timeline"</h1>
      <p>"The months between upstream's last fix and the end of our promise."</p>
    </hgroup>
  </header>
  if @chosen is none and not @edition.is_empty() {
    <p class="alert warning" role="status">
      "That edition no longer exists, so this is the timeline for all editions."
    </p>
  }
  for listed in @current.editions { <ProposalNotice edition={listed} current={@current}/> }
  if @current.editions.is_empty() or @current.versions.is_empty() {
    <FirstSteps/>
  } else {
    <Summary versions={@shown} has_match={@has_match} this_month={@current.this_month}/>
    <div class="row filters">
      <input
        type="search"
        aria-label="Find a package"
        placeholder="Find a package"
        value={edit @search}
      />
      <select aria-label="Edition" value={@chosen?.id else ""} on.change={@edition = value}>
        <option value="">"All editions"</option>
        for choice in @current.editions { <option value={choice.id}>{choice.name}</option> }
      </select>
      <select aria-label="Show" value={edit @show}>
        for choice in Showing.all
            if choice != :mine or choice == @show or @me.allowed.has(:pledge) {
          <option value={choice}>{choice.label}</option>
        }
      </select>
      <Legend cases={[:upstream, :pledged, :mine, :gap]} me={@me} class="end"/>
    </div>
    <Timeline scope={@scope} versions={@shown} has_match={@has_match} my_id={@me.id}/>
    <p class="muted">
      "Only versions with months left to carry are charted. "
      <a href="/packages">"See every version."</a>
    </p>
  }
}

// A page shows a run of spaces as one, and none at the ends, so nobody can see that they differ.
fn single_spaced(text: Str) -> Text { unicode.words(text).join(" ") }

fn matches(version: Version, wanted: Str) -> Bool {
  text_search.contains(single_spaced(version.title()), wanted)
}

const no_match = "No version matches the search"

fn is_shown(version: Version, show: Showing, my_id: Str, this_month: Month) -> Bool {
  if coverage.alone_since(version, this_month) is none { return false }
  match show {
    :everything => true
    :gaps => next_gap(version, this_month) is not none
    :mine => version.pledges.any(pledge => pledge.maintainer_id == my_id)
  }
}

view Summary(versions: [Version], has_match: Bool, this_month: Month) {
  live soonest = coverage.soonest_gap(versions, this_month)

  <dl class="stats">
    <LoadFigures
      load={coverage.total_load(versions, this_month)}
      when_no_gaps={if has_match { all_clear } else { no_match }}
    />
    if @soonest is some(month) {
      titles = versions
        .filter(version => next_gap(version, this_month) == month)
        .map(version => version.title())
      <Figure
        label="Next gap"
        value={if month == this_month { "Now" } else { month.label() }}
        detail={
          if titles.size > 2 {
            "{titles[0]} and {titles.size - 1} more"
          } else {
            titles.join(" and ")
          }
        }
        is_bad={month == this_month}
      />
    } else {
      <Figure label="Next gap" value="None" detail=""/>
    }
  </dl>
}

view Timeline(scope: Plan, versions: [Version], has_match: Bool, my_id: Str) {
  live period = scope.years_ahead()
  live most_urgent_first = versions.sorted_by(
    version => next_gap(version, scope.this_month).map(month => Int(month)) else Int.max_value()
  )

  <Chart label="Timeline" period={@period} this_month={scope.this_month}>
    <LaneHeading title="Our promises" figure="Through"/>
    for edition in scope.editions if edition.promised_until >= @period.first {
      <EditionLane edition={edition} period={@period}/>
    }
    if not has_match {
      <p class="empty">"{no_match}."</p>
    } else if versions.is_empty() {
      <p class="empty">"No version that matches has any months left for us to carry alone."</p>
    } else {
      <LaneHeading title="Our load" figure="At its peak"/>
      <LoadLane versions={versions} period={@period}/>
      <LaneHeading title="Versions, soonest gap first" figure="Months in gaps"/>
      for version in @most_urgent_first row_height 32 {
        <VersionLane
          version={version}
          period={@period}
          my_id={my_id}
          figure={coverage.load(version, scope.this_month).unpledged}
        />
      }
    }
  </Chart>
}

view FirstSteps() {
  <ol class="list">
    <li>
      <div>
        <a href="/editions">"1. Enter the editions"</a>
        <small>"A release lead says how long each is promised support."</small>
      </div>
    </li>
    <li>
      <div>
        <a href="/packages">"2. List their package versions"</a>
        <small>"Maintainers say when each one's upstream stops issuing fixes."</small>
      </div>
    </li>
    <li>
      <div>
        "3. Pledge the gaps"<small>"The months that we carry alone will be charted here."</small>
      </div>
    </li>
  </ol>
}
