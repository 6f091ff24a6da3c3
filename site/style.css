@import "stet/look";

@palette { color: #1f6f78; gray: warm }

:root {
  --font-heading: "Iowan Old Style", "Palatino Linotype", Palatino, "Liberation Serif", serif;
  --font-notes: ui-monospace, "SF Mono", Menlo, Consolas, "Liberation Mono", monospace;
  --notes-size: 0.875rem;
  --lit-ink: #a63a08;
  --lit-paper: #ffe3bd;
}

/* A phone zooms in on any field whose text is smaller than this. */
@media (pointer: coarse) {
  :root { --notes-size: 16px; }
}

.toolbar {
  display: flex;
  align-items: center;
  gap: 0.5rem;
  padding: 0.5rem 1rem;
  border-bottom: 1px solid var(--border);
}

.toolbar h1 {
  display: flex;
  align-items: center;
  gap: 0.5rem;
  margin: 0 auto 0 0;
  font-size: 1.3rem;
  white-space: nowrap;
}

.toolbar h1 svg { color: var(--primary-text); }

.text-pane {
  display: flex;
  flex-direction: column;
  gap: 0.875rem;
  height: 100%;
  padding: 1rem;
  overflow-y: auto;
}

.music-pane > footer {
  display: flex;
  flex-wrap: wrap;
  align-items: center;
  gap: 0.25rem 1.25rem;
  padding: 0.5rem 1rem;
  border-top: 1px solid var(--border);
}

@media screen {
  .app {
    display: grid;
    grid-template: auto minmax(0, 1fr) / minmax(0, 1fr);
    height: 100dvh;
  }

  .music-pane {
    display: grid;
    grid-template: minmax(0, 1fr) auto / minmax(0, 1fr);
    height: 100%;
    container-type: inline-size;
  }

  /* The gutter stops a scroll bar from changing the line breaks that decide whether it's needed. */
  .stand {
    padding: clamp(0.5rem, 3cqw, 2rem);
    overflow-y: auto;
    scrollbar-gutter: stable both-edges;
    background: light-dark(#e9e4da, #171513);
  }
}

/* Toasts go above the playback controls. */
.toasts { --toasts-inset: auto 1rem 7rem auto; }

@media (width < 800px) {
  .toolbar {
    gap: 0;
    padding: 0.25rem 0.25rem 0.25rem 0.625rem;
  }

  .toolbar h1 { font-size: 1.05rem; }
  .text-pane { padding: 0.5rem 0.625rem; }
}

/* A phone that's held sideways needs all of its height for the music. */
@media (480px <= width < 800px) and (height < 600px) {
  .music-pane > footer {
    row-gap: 0;
    padding-block: 0.25rem 0;
  }
}

@media (width < 360px) {
  .toolbar h1 svg { display: none; }
}

@page { margin: 16mm; }

/* On paper there's only the sheet, and what's round it mustn't stop it running over several pages. */
@media print {
  .app :not(:has(.sheet), .sheet, .sheet *) { display: none !important; }

  .app :has(.sheet) {
    display: block !important;
    height: auto !important;
    overflow: visible !important;
  }
}
