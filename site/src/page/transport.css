.transport {
  display: flex;
  align-items: center;
  gap: 0.75rem;
}

button { min-width: 5.5rem; }

input {
  width: 7rem;
  min-width: 0;
}

.tempo {
  min-width: 3.5rem;
  font-variant-numeric: tabular-nums;
  white-space: nowrap;
}

/* On a sideways phone, the music's pane can be narrower than an upright one. */
@media (480px <= width < 800px) and (height < 600px) {
  input { width: 4.5rem; }
}
