/* The workbench: the change, its replay and the difference, from left to right. */
.workbench { display: grid; grid-template-columns: minmax(0, 1fr); gap: 1rem; }
.workbench .empty { flex: 1; }
.workbench .alert { overflow-wrap: anywhere; }
.steps > li { position: relative; }
.steps :is(strong, del) { padding-inline-end: 6.5rem; }
.steps .badge { position: absolute; inset-inline-end: 0; }
.badge.entered { background: var(--late-wash); color: var(--late); }
.steps .raised .edit-icon { background: var(--trouble); color: var(--sheet); }
.steps .year-start { padding-top: 0.75rem; border-top: 1px dashed var(--muted-foreground); }
.objection { margin: 0.25rem 0 0; color: var(--trouble); }

.question {
  display: grid;
  gap: 0.4rem;
  margin: 0.4rem 0 0;
  padding: 0.75rem;
  border-radius: var(--radius);
  background: var(--desk);
}

.question legend { float: left; margin: 0; padding: 0; font-weight: 600; }
.raised .question { background: color-mix(in srgb, var(--trouble) 9%, var(--sheet)); }
.bill > button { margin-top: auto; }

.year-working { display: grid; grid-template-columns: minmax(0, 1fr); gap: 0.75rem; }
.year-working + .year-working { margin-top: 1.5rem; }
.year-working > * { margin: 0; }
.year-working > h3 { padding-bottom: 0.25rem; border-bottom: 1px solid var(--foreground); }
.year-working .settlement { justify-self: end; width: min(100%, 20rem); }

@media (min-width: 64rem) {
  .workbench { grid-template-columns: 17.5rem minmax(0, 1fr) 18rem; }
}
