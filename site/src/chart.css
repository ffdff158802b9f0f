.chart { font-size: .875rem }

.lane { display: grid; grid-template-columns: 11rem minmax(0, 1fr) 5.5rem; column-gap: .75rem; align-items: center }
.lane > :is(a, b) { overflow: hidden; text-overflow: ellipsis; white-space: nowrap; color: inherit; font-weight: 500; text-decoration: none }
.lane:has(> a):hover { background: var(--muted) }
.lane > a:hover { text-decoration: underline }
.keeps-number { display: flex; column-gap: .3em; align-items: baseline }
.keeps-number .version-package { overflow: hidden; text-overflow: ellipsis }
/* A number in very wide letters wraps, so that some of the package still shows. */
.keeps-number .version-number { flex: none; max-width: 75%; white-space: normal; overflow-wrap: anywhere }
.lane-figure { text-align: end; font-variant-numeric: tabular-nums; white-space: nowrap }

.lane-heading { display: flex; justify-content: space-between; align-items: baseline; padding-block: 1rem .375rem; border-bottom: 1px solid var(--border) }
.lane-heading h3 { font-size: .875rem }
.lane-heading span { color: var(--muted-foreground); font-size: .75rem }

.axis { overflow: clip; position: sticky; top: var(--look-bars, 0); z-index: 2; background: var(--background) }
.years { position: relative; grid-column: 2; display: flex; color: var(--muted-foreground); font-size: .75rem }
.years span { flex: none; margin-top: 1.125rem; padding-block: .25rem; text-indent: .25rem; box-shadow: inset 1px 0 var(--border) }
.years::after {
  content: "Now";
  position: absolute;
  top: 0;
  left: var(--now);
  translate: -50%;
  color: var(--primary-text);
  font-weight: 600;
}

.track {
  position: relative;
  height: 2rem;
  background: linear-gradient(to right, var(--border) 1px, transparent 0) 0 0 / calc(100% / var(--years));
}

/* Pledges that overlap are drawn one below another, and their lane grows to fit. */
.version-lane .track { height: auto; min-height: 2rem; padding-bottom: .5rem }
.tier { position: relative; height: 1.5rem }

/* This fades the months that have passed, and its edge marks the present one. */
.track::after {
  content: "";
  position: absolute;
  inset: 0 auto 0 0;
  width: var(--now);
  border-right: 2px solid var(--primary);
  background: color-mix(in srgb, var(--background) 55%, transparent);
  pointer-events: none;
}

.bar {
  position: absolute;
  top: .3125rem;
  height: 1.375rem;
  overflow: hidden;
  border-radius: 3px;
  outline: 1px solid var(--background);
  font-size: .75rem;
  line-height: 1.375rem;
  text-indent: .375rem;
  text-overflow: ellipsis;
  white-space: nowrap;
}
.bar.care-offered { line-height: 1.25rem }
.promise { top: .75rem; height: .5rem; background: var(--muted-foreground); print-color-adjust: exact }

/* The more versions someone covers at once, the darker their bar. */
.workload-lane .bar { box-shadow: inset 0 2rem rgb(0 0 0 / min(.6, .18 * (var(--layers) - 1))) }

.load-lane .track { display: flex; height: 7rem; padding-top: .5rem }
.load-lane .lane-figure { align-self: start; padding-top: .25rem }
.column { flex: 1; display: flex; flex-direction: column; justify-content: end }
.column span { box-shadow: inset -1px 0 var(--background) }
.column:hover { background: var(--muted) }

@media (width < 44rem) {
  .lane { grid-template-columns: minmax(0, 1fr) auto; padding-top: .375rem }
  .track, .years { grid-column: 1 / -1; order: 1 }
  .axis { top: 3.25rem }
  .years::after { translate: none }
  .column span { box-shadow: none }
}
