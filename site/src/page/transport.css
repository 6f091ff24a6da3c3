.transport {
  display: flex;
  align-items: center;
  gap: 0.75rem;
}

button { min-width: 5.5rem; }

input {
  width: 7rem;
  min-width: 0;
}

.tempo {
  min-width: 3.5rem;
  font-variant-numeric: tabular-nums;
  white-space: nowrap;
}
