/* The timeline: lanes with a label on the left, and overlays that span all their tracks. */
.timeline {
  --label-width: 8rem;
  position: relative;
  display: grid;
  gap: 4px;
  padding: 2.25rem 0.75rem 0 0;
  font-size: 0.8rem;
  user-select: none;
}

.lane { display: grid; grid-template-columns: var(--label-width) minmax(0, 1fr); align-items: center; }

.lane-label {
  overflow: hidden;
  padding-right: 1.25rem;
  color: var(--muted-foreground);
  text-overflow: ellipsis;
  white-space: nowrap;
}

.track { position: relative; height: 1.6rem; }
.track > svg { position: absolute; inset: 0; width: 100%; height: 100%; overflow: visible; }
.track > svg > * { vector-effect: non-scaling-stroke; }
.overlay { position: absolute; inset: 0 0.75rem 0 var(--label-width); }

.months span {
  position: absolute;
  inset-block: 0;
  padding-left: 0.4em;
  border-left: 1px solid color-mix(in srgb, var(--border) 60%, transparent);
  color: var(--muted-foreground);
}

.clocks { margin-bottom: 1.4rem; }
.clocks .lane-label { display: grid; align-content: space-between; height: 5.7rem; }
.rails { height: 4.5rem; border-block: 2px solid var(--border); }
.rails > svg > path { fill: none; stroke: var(--muted-foreground); stroke-width: 1.5; }
.rails > svg > .late { stroke: var(--late); stroke-width: 2.5; }
.document-marker, .change-marker { position: absolute; translate: -50% -50%; }

.document-marker {
  top: 0;
  padding: 0.1rem 0.4rem;
  border: 1.5px solid var(--muted-foreground);
  border-radius: 3px 8px 3px 3px;
  background: var(--sheet);
  font-weight: 600;
  white-space: nowrap;
}

.change-marker { top: 100%; }

.change-marker .edit-icon {
  width: 1.7rem;
  height: 1.7rem;
  border: 2px solid var(--sheet);
  background: var(--primary-text);
  color: var(--sheet);
}

.change-marker.late .edit-icon { background: var(--late); }
.change-marker.raised .edit-icon { background: var(--trouble); box-shadow: 0 0 0 2px var(--trouble); }

.bar {
  position: absolute;
  inset-block: 0;
  overflow: hidden;
  border-radius: 4px;
  outline: 1px solid var(--sheet);
  background: color-mix(in srgb, var(--primary-text) 15%, var(--sheet));
  line-height: 1.6rem;
  text-indent: 0.5em;
  text-overflow: ellipsis;
  white-space: nowrap;
}

.bar.revised { background: color-mix(in srgb, var(--late) 26%, var(--sheet)); font-weight: 600; }

.bar.struck {
  background: repeating-linear-gradient(135deg, var(--late-wash) 0 4px, var(--sheet) 4px 8px);
  color: var(--late);
  text-decoration: line-through;
}

.rate-chart { height: 8rem; }
.rate-chart rect { fill: currentColor; opacity: 0.28; }
.rate-chart polyline { fill: none; stroke-linejoin: round; }
.rate-chart .old-rate { stroke: var(--muted-foreground); stroke-dasharray: 4 4; stroke-width: 1.5; }
.rate-chart .new-rate { stroke: var(--primary-text); stroke-width: 2.5; }

.rate-label {
  position: absolute;
  container-type: inline-size;
  font-weight: 600;
  text-align: center;
  translate: 0 -1.5em;
}

.rate-label.below { translate: 0 0.2em; }

@container (max-width: 3.4rem) {
  .rate-label span { display: none; }
}

.scrubber { bottom: 1.5rem; cursor: ew-resize; touch-action: pan-y; }
.cursor { position: absolute; inset-block: 0 -0.5rem; border-left: 1.5px solid var(--foreground); }

.cursor span {
  position: absolute;
  top: -0.1rem;
  padding: 0.1rem 0.5rem;
  border-radius: 4px;
  background: var(--foreground);
  color: var(--sheet);
  font-weight: 600;
  white-space: nowrap;
}

/* The slider is wider than the tracks by its thumb, so that the thumb stays under the cursor. */
.timeline > input {
  position: relative;
  width: calc(100% - var(--label-width) + 16px);
  max-width: none;
  margin: 0 0 0 calc(var(--label-width) - 8px);
}

.legend {
  display: flex;
  flex-wrap: wrap;
  gap: 0.25rem 1rem;
  margin: 0;
  padding: 0;
  color: var(--muted-foreground);
  font-size: 0.8rem;
  list-style: none;
}

.legend li { display: flex; gap: 0.4em; align-items: center; margin: 0; }
.legend li::before { content: ""; width: 1.1em; height: 0.8em; border-radius: 2px; }
.legend .old-rate::before { height: 0; border-top: 2px dashed; border-radius: 0; }
.legend .new-rate::before { height: 3px; background: var(--primary-text); }
.legend .revised::before { background: color-mix(in srgb, var(--late) 35%, var(--sheet)); }
.legend .charged::before { background: color-mix(in srgb, var(--charge) 35%, var(--sheet)); }
.legend .refunded::before { background: color-mix(in srgb, var(--refund) 35%, var(--sheet)); }

@media (max-width: 40rem) {
  .timeline { --label-width: 4.75rem; font-size: 0.7rem; }
  .lane-label { padding-right: 0.5rem; }
  .months span:nth-child(even) { color: transparent; }
  .change-marker .edit-icon { width: 1.35rem; height: 1.35rem; }
}
