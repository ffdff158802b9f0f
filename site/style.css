@import "stet/look";

@palette { color: #3454b4; gray: cool }

:root { --radius: 6px }

.short-form { max-width: 28rem }
dialog:has(> form) { width: 32rem }

.sign-in { width: 100%; max-width: 24rem; margin-inline: auto }
.signed-out { visibility: hidden }
.sign-in-again { width: 26rem; border: 0; background: none; box-shadow: none }
.sign-in-again[open] { display: grid; gap: 1rem }
.sign-in-again > .row { order: -1 }
.sign-in-again::backdrop { background: var(--background) }
fieldset[name=code] { display: contents }

.account-link { text-decoration: none }
.editions { display: grid; gap: 1rem; grid-template-columns: repeat(auto-fill, minmax(min(19rem, 100%), 1fr)) }
.field-pair { display: grid; grid-template-columns: 1fr 1fr; gap: .75rem; align-items: start }
.field-pair input { min-width: 0; width: 100% }
