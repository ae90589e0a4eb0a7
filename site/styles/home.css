/* The first screen: the welcome, and the tray of late reports. */
.welcome { max-width: 46rem; }
.welcome h1 { font-size: clamp(1.6rem, 4vw, 2.4rem); line-height: 1.15; }
.welcome p { margin-top: 0.6rem; font-size: 1.05rem; }
.welcome + * { margin-top: 1.75rem; }

.tray {
  display: grid;
  grid-template-columns: repeat(auto-fill, minmax(min(18rem, 100%), 1fr));
  gap: 1rem;
  padding: 0;
  list-style: none;
}

.tray > li { gap: 0.6rem; margin: 0; }
.tray .button { margin-top: auto; }

.tray blockquote {
  min-height: 2.6em;
  padding: 0;
  border: 0;
  color: var(--foreground);
  font-family: var(--font-heading);
  font-size: 1.2rem;
  font-style: italic;
  line-height: 1.3;
}

.sketch { padding: 1rem 0.75rem; font-size: 0.7rem; }
.sketch .rails { height: 3.5rem; }
.sketch .change-marker .edit-icon { width: 1.5rem; height: 1.5rem; }

.policies .search { flex: 0 1 16rem; margin-inline-start: auto; }
.policies :is(th, td):nth-child(-n + 2) { min-width: 0; white-space: normal; }
.policies .pair { display: inline-flex; flex-wrap: wrap; gap: 0.15rem 0.3em; white-space: nowrap; }
.policies .pair > .badge { margin: 0; }
.backups { display: flex; flex-wrap: wrap; gap: 0.25rem; align-items: center; }
.backups p { margin: 0 auto 0 0; }
