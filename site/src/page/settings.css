.settings {
  display: grid;
  grid-template-columns: minmax(0, 4fr) minmax(0, 2.8fr) minmax(0, 4.4fr) 4.25rem;
  gap: 0.5rem;
}

.half { grid-column: span 2; }

.transposer {
  display: grid;
  grid-template: auto 1fr / 1fr 1fr;
}

.transposer button {
  min-width: 0;
  padding: 0;
}

label,
.transposer {
  gap: 0.125rem;
  color: var(--muted-foreground);
  font-size: 0.8rem;
}

input,
select {
  width: 100%;
  color: var(--foreground);
}

input { font-size: var(--notes-size); }

/* On a phone, a select's arrow would cut off its text. */
@media (width < 440px) {
  select {
    padding-inline: 0.5rem 0;
    background-image: none;
  }
}
