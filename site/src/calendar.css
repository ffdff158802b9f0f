.calendar { display: grid; grid-template-columns: 3rem repeat(12, minmax(0, 1fr)); gap: 4px; align-items: center }
b { font-size: .875rem; font-variant-numeric: tabular-nums }

.month {
  height: 2.75rem;
  min-width: 0;
  padding: 0;
  border-radius: 4px;
  font-size: .75rem;
  text-align: center;
  opacity: 1;
}
.month:enabled { cursor: pointer }
.month:enabled:hover { filter: brightness(.93) }
.month:disabled { cursor: default }
.past { opacity: .45 }
.chosen { box-shadow: inset 0 0 0 2px var(--foreground); font-weight: 700 }
.month[aria-current] { font-weight: 700; text-decoration: underline 2px; text-underline-offset: 4px }

@media (width < 36rem) {
  .calendar { grid-template-columns: repeat(6, minmax(0, 1fr)) }
  b { grid-column: 1 / -1; margin-top: .25rem }
}
