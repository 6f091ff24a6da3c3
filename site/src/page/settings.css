.settings {
  display: grid;
  grid-template-columns: minmax(0, 4fr) minmax(0, 2.8fr) minmax(0, 4.4fr) 4.25rem;
  gap: 0.5rem;
}

.half { grid-column: span 2; }

/* The box shares the clef's place, since a phone has no room for another row. */
.pair {
  display: grid;
  grid-template-columns: minmax(0, 1fr) min-content;
  gap: 0.5rem;
}

.courtesy {
  display: flex;
  align-items: center;
  gap: 0.375rem;
  padding-top: 1.25rem;
  line-height: 1.15;
}

.courtesy input { flex: none; }

.transposer {
  display: grid;
  grid-template: auto 1fr / 1fr 1fr;
}

.transposer button {
  min-width: 0;
  padding: 0;
}

label,
.transposer {
  gap: 0.125rem;
  color: var(--muted-foreground);
  font-size: 0.8rem;
}

input:not([type="checkbox"]),
select {
  width: 100%;
  color: var(--foreground);
}

input { font-size: var(--notes-size); }

/* On a phone, a select's arrow would cut off its text. */
@media (width < 440px) {
  select {
    padding-inline: 0.5rem 0;
    background-image: none;
  }
}

/* Beside the music on a sideways phone, they scroll by themselves, so that the text stays in sight. */
@media (480px <= width < 800px) and (height < 600px) {
  .settings {
    grid-template-columns: repeat(2, minmax(0, 1fr));
    min-height: 4.5rem;
    /* The second row is cut off, to show that there's more. */
    max-height: calc(3.25rem + 1.7 * var(--control-height));
    margin: -4px;
    padding: 4px;
    overflow-y: auto;
  }
}
