@import "stet/look";

@palette { color: #3454b4; gray: cool }

:root { --radius: 6px }

.short-form { max-width: 28rem }
dialog:has(> form) { width: 32rem }

.sign-in { width: 100%; max-width: 24rem; margin-inline: auto }
.emblem { height: 1.25rem; gap: 2px }
.emblem > * { flex: 1 }
.signed-out { visibility: hidden }
.sign-in-again { width: 26rem; border: 0; background: none; box-shadow: none }
.sign-in-again[open] { display: grid; gap: 1rem }
.sign-in-again > .row { order: -1 }
.sign-in-again::backdrop { background: var(--background) }

[role=tooltip] { overflow-wrap: anywhere }
.account-link { text-decoration: none }
.editions { display: grid; gap: 1rem; grid-template-columns: repeat(auto-fill, minmax(min(19rem, 100%), 1fr)) }
.list > li { align-items: center }
.pledges .badge { max-width: 100%; white-space: normal }
.proposal-notice { display: block; max-width: none }
.share { display: grid }
.pasted { min-height: 9rem; max-height: 50vh; font-family: ui-monospace, monospace }
.meter { display: flex; height: .75rem; border-radius: 3px; overflow: hidden }
.field-pair { display: grid; grid-template-columns: 1fr 1fr; gap: .75rem; align-items: start }
.field-pair input { min-width: 0; width: 100% }

/* Who looks after a month. A gap is hatched too, so that it doesn't depend on telling red from green. */
:root {
  --upstream: light-dark(#dde2ec, #333b4a);
  --pledged: light-dark(#1b7f6b, #2a8775);
  --offered: light-dark(#d9f2ea, #173a33);
  --mine: light-dark(#3454b4, #5170d0);
  --unpledged: light-dark(#fbd5cb, #5a2a22);
  --unpledged-line: light-dark(#ee9c88, #94422f);
}
.care-upstream { background: var(--upstream); color: var(--foreground) }
.care-pledged { background: var(--pledged); color: white }
.care-mine { background: var(--mine); color: white }
/* An offer is hollow and dashed, since it binds nobody yet. */
.care-offered { background: var(--offered); border: 1px dashed var(--pledged); color: var(--foreground) }
.care-unpromised { border: 1px dashed var(--border); color: var(--muted-foreground) }
.care-gap {
  background: repeating-linear-gradient(135deg, var(--unpledged) 0 4px, var(--unpledged-line) 4px 6px);
  color: var(--foreground);
}
.care-opened { background: light-dark(#c2321c, #cf4630); color: white }
.care-closed { background: var(--background); box-shadow: inset 0 0 0 1px var(--unpledged-line); color: var(--muted-foreground) }
.proposed { box-shadow: inset 0 0 0 1px var(--foreground); background: var(--card) }
[class*="care-"] { print-color-adjust: exact }

.legend { display: flex; flex-wrap: wrap; gap: .25rem 1rem; padding: 0; list-style: none; font-size: .8125rem; color: var(--muted-foreground) }
.legend li { display: flex; align-items: center; gap: .375rem; margin: 0 }
.swatch { width: 1.25rem; height: .75rem; border-radius: 2px }

.filters { margin-top: 2rem }
.filters :is(input, select) { width: auto }

.chooser { display: flex; flex-wrap: wrap; align-items: end; gap: 1rem 1.5rem; margin-bottom: 2rem }
.chooser label { width: 9rem }
.chooser [type=range] { flex: 1 1 8rem; width: auto; margin-block: .5rem }
@media (width < 26rem) {
  .chooser .segmented { display: grid; grid-template-columns: 1fr 1fr; width: 100%; height: auto }
}
