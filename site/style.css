@import "stet/look";
@import "./styles/document.css";
@import "./styles/home.css";
@import "./styles/timeline.css";
@import "./styles/workbench.css";

@palette { color: #17605a; gray: warm }

:root {
  --font-heading: "Iowan Old Style", Charter, Georgia, "Liberation Serif", serif;
  --radius: 8px;

  --desk: light-dark(#f6f3ec, #141716);
  --sheet: light-dark(#fffefb, #1d2120);

  /* Violet marks whatever was learned late. Amber is a charge, and green is a refund. */
  --late: light-dark(#6a3fc0, #c0a6ff);
  --late-wash: light-dark(#eee7fc, #2c2640);
  --charge: light-dark(#a04e00, #ffb86b);
  --refund: light-dark(#12723f, #72dba0);
  --trouble: light-dark(#b3261e, #ff9c94);
}

@media screen {
  body, .shell { background: var(--desk); }
}

h1 { font-size: 2rem; }
h2 { font-family: var(--font-heading); font-size: 1.35rem; }
.brand { font-family: var(--font-heading); font-size: 1.25rem; }

.panel {
  display: flex;
  flex-direction: column;
  gap: 1rem;
  min-width: 0;
  padding: 1.25rem;
  border: 1px solid var(--border);
  border-radius: 12px;
  background: var(--sheet);
  --row-background: var(--sheet);
}

.panel > * { margin: 0; }
.panel:focus { outline: none; }

.panel > header {
  display: flex;
  flex-wrap: wrap;
  gap: 0.5rem 1rem;
  align-items: center;
  justify-content: space-between;
}

.columns { align-items: start; }
.columns > .panel { flex: 2 1 18rem; }
.columns > .panel.wide { flex: 3 1 28rem; }

/* Scrolling can take an Issue button under any corner, so the notices give way to one. */
.shell:has(.issue) .notices [data-kind="success"] { display: none; }

.back { display: inline-flex; gap: 0.4em; align-items: center; text-decoration: none; }

.fields {
  display: grid;
  grid-template-columns: repeat(auto-fit, minmax(11rem, 1fr));
  gap: 0.75rem 1rem;
  align-items: start;
}

.item-line {
  display: grid;
  grid-template-columns: 3fr 2fr 2fr auto;
  gap: 0.75rem;
  align-items: end;
}

.name-fixer { display: flex; flex-wrap: wrap; gap: 0.75rem; align-items: end; }
.name-fixer label { flex: 0 1 16rem; grid-template-columns: minmax(0, 1fr); min-width: 0; }
.fix-dialog { margin: auto; overflow-wrap: anywhere; }

.rates { display: flex; flex-flow: row wrap; gap: 1rem; max-width: none; }
.rates > .panel { flex: 1 1 17rem; gap: 0.75rem; margin: 0; }
.rates label { display: flex; gap: 1rem; align-items: center; justify-content: space-between; }
.rates .input { width: 7.5rem; }
.rates input { text-align: end; }
.rates footer { flex-basis: 100%; justify-content: start; align-items: center; margin: 0; border: 0; }

.amount { font-variant-numeric: tabular-nums; white-space: nowrap; }
.charge { color: var(--charge); }
.refund { color: var(--refund); }
.amount.even { color: var(--muted-foreground); }

.edit-icon {
  display: grid;
  flex: none;
  place-items: center;
  width: 2rem;
  height: 2rem;
  border-radius: 50%;
  background: var(--muted);
  color: var(--primary-text);
}

.changes { display: grid; gap: 1rem; padding: 0; list-style: none; }
.changes > li { display: flex; gap: 0.75rem; margin: 0; }
.changes > li > div { display: grid; flex: 1; gap: 0.125rem; min-width: 0; overflow-wrap: anywhere; }
.changes :is(strong, del) { white-space: pre-line; }
.changes strong { font-weight: 600; }
.changes small { color: var(--muted-foreground); }
.changes .late .edit-icon { background: var(--late-wash); color: var(--late); }
.changes em { color: var(--late); font-style: normal; font-weight: 600; }

/* Left to itself, a table that isn't paged has columns of a set width, and cuts off what's longer. */
:is(.periods, .days, .ledger) table { min-width: 0; table-layout: auto; }
.days :is(th, td), .periods td:first-child { white-space: normal; }
.ledger td:first-child { overflow-wrap: anywhere; }

.comparison table { width: 100%; min-width: 0; table-layout: fixed; }
.comparison :is(th, td) { min-width: 0; overflow-wrap: anywhere; white-space: normal; }
.comparison td:first-child { color: var(--muted-foreground); }
.comparison tr:has(ins) { --row-background: var(--late-wash); }
.comparison del { color: var(--muted-foreground); }
.comparison ins { color: var(--late); font-weight: 600; text-decoration: none; }

@media (max-width: 40rem) {
  h1 { font-size: 1.6rem; }
  .panel { padding: 1rem 0.75rem; }
  :is(.comparison, .days) :is(th, td) { font-size: 0.8rem; }
  .days th:first-child { width: 32%; }
  .policies .search { flex-basis: 100%; order: 1; }
  .item-line { grid-template-columns: 1fr 1fr auto; }
  .item-line > :first-child { grid-column: 1 / -1; }
}
