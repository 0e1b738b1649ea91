.legend {
  display: flex;
  flex-wrap: wrap;
  gap: 0.2rem 1.1rem;
  margin: 0;
  padding: 0.55rem 1.25rem;
  border-top: 1px solid var(--rule);
  font-size: 0.8rem;
  color: var(--muted-foreground);
}

li { display: flex; align-items: center; gap: 0.3rem; margin: 0; }
.hint { margin-left: auto; font-style: italic; }
