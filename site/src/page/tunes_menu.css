small {
  display: block;
  padding: 0.375rem 0.5rem 0.125rem;
  color: var(--muted-foreground);
}
