.settings {
  display: grid;
  grid-template-columns: minmax(0, 4fr) minmax(0, 3fr) minmax(0, 4.5fr);
  gap: 0.5rem 0.625rem;
}

.title { grid-column: span 2; }

label {
  gap: 0.125rem;
  color: var(--muted-foreground);
  font-size: 0.8rem;
}

input,
select {
  width: 100%;
  color: var(--foreground);
}
