.chart {
  --who: 13.5rem;
  background: var(--card);
  border: 1px solid var(--border);
  border-radius: 12px;
  overflow: clip;
  isolation: isolate;
}

.chart-row { display: grid; grid-template-columns: var(--who) 1fr }
.chart-row:not(:last-child) { border-bottom: 1px solid var(--border) }
.days { position: sticky; top: var(--look-bars); z-index: 3; background: var(--card) }

.who { display: flex; align-items: center; gap: 10px; padding: 6px 6px 6px 14px; line-height: 1.25 }
.who > div { display: grid; flex: 1; min-width: 0 }
.who b, .who small { overflow: hidden; text-overflow: ellipsis; white-space: nowrap }
.who small, .day small { color: var(--muted-foreground) }

.track, .cells { display: grid; grid-template-columns: repeat(var(--days), minmax(0, 1fr)) }
.track { position: relative; row-gap: 2px; padding-block: 5px; align-content: start }
.track > .hold, .strip { position: relative; margin-inline: 3px }
.cells { position: absolute; inset: 0 }
.cells > * { border-inline-start: 1px solid color-mix(in srgb, var(--border) 60%, transparent); border-radius: 0 }
.cells > .weekend { background: var(--muted) }
.cells > button { justify-content: center; height: auto; opacity: 1; text-align: center }
.cells > :hover:enabled { background: var(--selected) }
.cells > :hover:enabled::after { content: "+"; color: var(--primary-text); font-size: 1.2rem }

.day { display: grid; justify-items: center; line-height: 1.3 }
.day b { padding-inline: 8px; border-radius: 99px; font-size: 1rem }
.today b { background: var(--foreground); color: var(--card) }

.strip {
  display: grid;
  padding: 4px 9px;
  border-top: 3px solid var(--job);
  border-radius: 3px 3px 6px 6px;
  background: var(--job-tint);
  color: var(--job);
  line-height: 1.25;
  text-decoration: none;
}
.strip > * { overflow: hidden; color: inherit; text-overflow: ellipsis; white-space: nowrap }

.legend { display: flex; flex-wrap: wrap; gap: 8px; margin: 0; padding: 0 }

/* In a narrow window the days scroll sideways, under names that stay put. */
@media screen and (width < 1150px) {
  .chart { --who: 8.5rem; overflow-x: auto }
  .chart-row { min-width: 67rem }
  .days { position: static }
  .who { position: sticky; left: 0; z-index: 2; padding-left: 10px; background: var(--card); border-right: 1px solid var(--border) }
  .who :global(.avatar) { display: none }
}
