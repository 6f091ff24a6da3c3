.editor {
  flex: 1 1 0;
  min-height: 7rem;
  overflow-y: auto;
  scroll-padding-block: 2.5rem;
  border: 1px solid var(--input);
  border-radius: var(--radius);
  background: var(--card);
}

.editor:focus-within {
  border-color: var(--ring);
  outline: 1px solid var(--ring);
}

.layers {
  position: relative;
  min-height: 100%;
}

/* These two have to wrap at exactly the same places. */
.copy,
textarea {
  padding: 0.625rem 0.75rem;
  font: 400 var(--notes-size) / 1.55 var(--font-notes);
  font-variant-ligatures: none;
  letter-spacing: 0;
  white-space: pre-wrap;
  overflow-wrap: break-word;
}

textarea {
  position: absolute;
  inset: 0;
  width: 100%;
  height: 100%;
  max-height: none;
  overflow: hidden;
  border: 0;
  outline: 0;
  background: none;
  box-shadow: none;
  color: transparent;
  caret-color: var(--foreground);
  field-sizing: fixed;
  resize: none;
}

textarea::selection {
  background: #e8892b40;
  color: transparent;
}

.notes {
  color: var(--primary-text);
  /* This thickens the letters without changing their widths, as bold might. */
  -webkit-text-stroke-width: 0.4px;
}

.problem {
  color: var(--destructive);
  text-decoration: underline wavy;
  text-decoration-skip-ink: none;
}

.lit_note,
.lit_lyric {
  border-radius: 2px;
  background: var(--lit-paper);
  box-shadow: 0 0 0 2px var(--lit-paper);
  color: var(--lit-ink);
}

.problems {
  display: grid;
  gap: 0.25rem;
}

.problems:empty { margin-top: -0.875rem; }

.problems button {
  display: flex;
  align-items: start;
  justify-content: start;
  gap: 0.375rem;
  color: var(--destructive);
  font-size: 0.85rem;
  text-align: start;
  white-space: normal;
  overflow-wrap: anywhere;
}

.problems :global(svg) {
  flex: none;
  margin-top: 0.15em;
}
