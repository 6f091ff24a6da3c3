/* The sheet is paper, so it stays light in dark mode. */
.sheet {
  max-width: 64rem;
  margin: 0 auto;
  padding: clamp(1rem, 4cqw, 2.5rem) clamp(0.75rem, 5cqw, 3rem);
  border-radius: 3px;
  background: #fffdf7;
  color: #1d1a17;
  box-shadow: 0 1px 2px #0002, 0 10px 30px -12px #0004;
}

h2 {
  margin: 0 0 0.5rem;
  font: 400 clamp(1.35rem, 4cqw, 2rem) / 1.2 var(--font-heading);
  color: inherit;
  text-align: center;
  overflow-wrap: anywhere;
}

svg {
  display: block;
  width: 100%;
  overflow: visible;
  fill: currentColor;
  user-select: none;
}

.note { cursor: pointer; }
.note rect { fill: transparent; }

@media screen and (hover: hover) {
  .note:hover rect { fill: #1d1a170d; }
}

@media screen {
  .note.lit { fill: var(--lit-ink); }
  .note.lit rect {
    fill: #ffeacd;
    mix-blend-mode: multiply;
  }

  /* The lit strip runs behind every verse, so one that's waiting its turn fades. */
  .note.lit .unsung {
    fill: currentColor;
    opacity: 0.35;
  }
}

.invitation,
.too-long {
  margin: 1rem 0;
  color: #6b6259;
  text-align: center;
}

@media print {
  .sheet {
    max-width: none;
    padding: 0;
    background: none;
    color: black;
    box-shadow: none;
  }

  svg { break-inside: avoid; }
  .invitation { display: none; }
}
