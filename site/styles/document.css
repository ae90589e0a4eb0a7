/* A document on its sheet of paper, and the sums that other screens share with it. */
.filed { display: grid; grid-template-columns: minmax(0, 1fr); gap: 1.25rem; width: 100%; max-width: 52rem; margin-inline: auto; }

.paper {
  display: grid;
  grid-template-columns: minmax(0, 1fr);
  gap: 0.75rem;
  padding: clamp(1rem, 5vw, 3.5rem);
  border-top: 6px solid var(--primary);
  background: var(--sheet);
  box-shadow: 0 1px 3px rgb(0 0 0 / 15%), 0 8px 24px rgb(0 0 0 / 6%);
  overflow-wrap: anywhere;
  --row-background: var(--sheet);
}

.paper .year { display: grid; grid-template-columns: minmax(0, 1fr); gap: inherit; }
.paper > *, .paper .year > * { margin: 0; }
.paper > header { display: flex; flex-wrap: wrap; gap: 0.5rem 2rem; align-items: end; justify-content: space-between; margin-bottom: 1rem; }
.paper > header p { margin: 0; color: var(--muted-foreground); }
.paper hgroup > p { color: var(--primary-text); font-weight: 600; letter-spacing: 0.1em; text-transform: uppercase; }
.paper > h2, .paper .year > h2 { margin-top: 1.25rem; padding-bottom: 0.25rem; border-bottom: 1px solid var(--foreground); font-size: 1.15rem; }
.paper .year > h2 { font-size: 1.35rem; }
.paper .year > h3 { margin-top: 0.5rem; font-size: 1rem; }

.partly-current { margin: 0; }
.superseded { display: flex; flex-wrap: wrap; gap: 0.5rem 1rem; align-items: center; margin: 0; }

.superseded strong {
  padding: 0.2rem 0.75rem;
  border: 4px double;
  border-radius: 6px;
  color: var(--trouble);
  font-size: 1.1rem;
  letter-spacing: 0.12em;
  text-transform: uppercase;
  rotate: -3deg;
}

.lines, .settlement { display: grid; grid-template-columns: minmax(0, 1fr); gap: 0.4rem; }
.lines > div, .settlement > div { display: flex; gap: 1rem; align-items: baseline; justify-content: space-between; }
.lines :is(dt, dd), .settlement :is(dt, dd) { margin: 0; color: inherit; font: inherit; }
.lines > div > dd, .settlement > div > dd { font-variant-numeric: tabular-nums; white-space: nowrap; }
.reasons li, .history dt, .renewal { white-space: pre-line; }
/* The two names may differ only in their spaces. */
.reasons .fix { white-space: pre-wrap; }
.paper .settlement { justify-self: end; width: min(100%, 20rem); }

.net .total { flex-wrap: wrap; row-gap: 0; }
.settlement .subtotal { font-weight: 600; }

.settlement .total {
  padding-top: 0.4rem;
  border-top: 1px solid var(--foreground);
  font-family: var(--font-heading);
  font-size: 1.6rem;
  font-weight: 700;
}

.days { max-height: 26rem; }
.days-total { font-weight: 600; text-align: end; }

.ledger .badge { white-space: normal; }

@media (min-width: 40rem) {
  .ledger th:first-child { width: 46%; }
}

.totals { display: flex; gap: 2.25rem; margin: 0 1.5rem 0 0; }
.totals > div { position: relative; }
.totals dt { color: var(--muted-foreground); font-size: 0.8rem; font-weight: 400; }
.totals dd { margin: 0; font-family: var(--font-heading); font-size: 1.5rem; }
.totals .equals dd { font-weight: 700; }
.totals dd::before { position: absolute; left: -1.55rem; color: var(--muted-foreground); font-weight: 400; }
.totals .minus dd::before { content: "−"; }
.totals .equals dd::before { content: "="; }

.panel.by-year { flex-flow: row wrap; gap: 1rem 3rem; }
.by-year > div { display: grid; flex: 1 1 auto; gap: 0.75rem; align-content: space-between; min-width: 0; }
.by-year h2 { margin: 0; }
.by-year .totals { margin: 0; }
.year-picker { width: fit-content; max-width: 100%; }

@media (max-width: 40rem) {
  .totals { gap: 1.75rem; }
  .totals dd { font-size: 1.1rem; }
  .totals dd::before { left: -1.2rem; }
  .by-year > div { flex-basis: 100%; }
  .by-year .totals { display: grid; grid-template-columns: minmax(0, 1fr); gap: 0.25rem; }
  .by-year .totals > div { display: flex; align-items: baseline; justify-content: space-between; }
  .by-year .totals dd::before { content: none; }
}

@media print {
  .screen-only, .shell > header { display: none !important; }
  .paper { padding: 1rem 0 0; box-shadow: none; }
  .paper :is(h2, h3) { break-after: avoid; }
  .settlement { break-inside: avoid; }
  .ledger td:nth-child(2) { white-space: nowrap; }
}
