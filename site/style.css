@import "stet/look";

@palette { color: #0f766e; gray: warm; buttons: ink }

/* Each of these colors means one thing, wherever it's used. */
:root {
  --failure: light-dark(#b42318, #ff9a8d);
  --ours: light-dark(#7a4a00, #ffd166);
  --ours-edge: light-dark(#eaa800, #d9a520);
  --ours-wash: light-dark(#fffaeb, #28220f);
  --ours-marker: light-dark(#ffeaa0, #473810);
  --restored: light-dark(#0b6680, #7fd4ec);
  --restored-wash: light-dark(#f0f9fc, #12232a);
  --cycle: light-dark(#6134c2, #c5adff);
  --cycle-wash: light-dark(#f5f1ff, #241d38);
  --desk: light-dark(#f6f4f0, #11100f);
  --sheet: light-dark(#fff, #1b1a18);
  --code: ui-monospace, "SF Mono", Menlo, Consolas, "DejaVu Sans Mono", monospace;
}

body { background: var(--desk) }

.panel {
  background: var(--sheet);
  border: 1px solid var(--border);
  border-radius: 0.75rem;
}

.eyebrow {
  display: flex;
  align-items: center;
  gap: 0.4rem;
  margin: 0;
  color: var(--muted-foreground);
  font-size: 0.75rem;
  font-weight: 700;
  letter-spacing: 0.06em;
  text-transform: uppercase;
}

.mono { font-family: var(--code); font-size: 0.8125rem; overflow-wrap: anywhere }

.message { max-height: 12rem; overflow: auto; white-space: pre-wrap }

.panel p { margin-block: 0 }
