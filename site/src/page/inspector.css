/* Its height is fixed, so that selecting a note never moves the music. */
.inspector {
  display: flex;
  flex: 1 1 24rem;
  align-items: center;
  gap: 0.625rem;
  height: 2.5rem;
}

strong {
  min-width: 2rem;
  padding: 0.25rem 0.5rem;
  border-radius: var(--radius);
  background: var(--lit-paper);
  color: var(--lit-ink);
  text-align: center;
  white-space: nowrap;
  flex: none;
}

p {
  flex: 1;
  max-height: 100%;
  margin: 0;
  overflow-y: auto;
  font-size: clamp(0.75rem, 2cqw, 0.85rem);
  line-height: 1.25rem;
}
