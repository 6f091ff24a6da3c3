dl {
  display: grid;
  grid-template-columns: 7.5rem 1fr;
  align-items: baseline;
  gap: 0.25rem 0.75rem;
  margin: 0;
  font-size: 0.875rem;
}

dt {
  color: var(--primary-text);
  font-family: var(--font-notes);
  font-weight: 600;
  white-space: nowrap;
}

dd { margin: 0; }

.long-examples dl { grid-template-columns: max-content 1fr; }

@media (width < 560px) {
  .long-examples dl { grid-template-columns: 1fr; }
}

.essentials dl,
.essentials p {
  color: var(--muted-foreground);
  font-size: 0.8rem;
}

.essentials dl {
  grid-template-columns: auto 1fr auto 1fr;
  gap: 0.125rem 0.625rem;
}

.essentials p { margin: 0.125rem 0 0; }

.help { width: min(40rem, 100vw - 2rem); }

header {
  display: flex;
  align-items: center;
  justify-content: space-between;
}

h3 { margin: 1rem 0 0.375rem; }

h3 + p {
  margin: 0;
  font-size: 0.875rem;
}

/* On a small screen the editor needs the room, and Help has all of this. */
@media (width < 800px) or (height < 560px) {
  .essentials { display: none; }
}
