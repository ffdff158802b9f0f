// The counts of months that several screens show.
import ../../share/coverage { Load }

pub fn month_count(count: Int) -> Text { count.with_noun("month", "months") }
pub fn version_count(count: Int) -> Text { count.with_noun("version", "versions") }
pub fn offer_count(count: Int) -> Text { count.with_noun("offer", "offers") }

// For the question before a change that ends a proposal, and takes up none of its offers.
pub fn describe_ending(offers: Int) -> Text {
  if offers == 0 { return "The proposal will end. It has no offers." }
  "The proposal and its {offer_count(offers)} will end for good."
}

// One figure in a `<dl class="stats">`.
pub view Figure(label: Str, value: Str, detail: Str, is_bad: Bool = false) {
  <div>
    <dt>{label}</dt>
    <dd class="figure" class.danger={is_bad}>{value}</dd>
    <dd class="detail">{detail}</dd>
  </div>
}

pub const all_clear = "Nothing is left open"

// The three figures for a load that's counted from the present month on.
pub view LoadFigures(load: Load, when_no_gaps: Str = all_clear) {
  <Figure
    label="Months to carry alone"
    value={load.alone.with_commas()}
    detail="From this month on"
  />
  <Figure
    label="Pledged"
    value={load.pledged().with_commas()}
    detail={
      if load.alone == 0 { "None are needed" } else { "{load.percent_pledged()}% of those months" }
    }
  />
  <Figure
    label="In gaps"
    value={load.unpledged.with_commas()}
    detail={if load.unpledged == 0 { when_no_gaps } else { "Nobody has pledged these" }}
    is_bad={load.unpledged > 0}
  />
}
