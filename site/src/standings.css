.costs {
  margin: 0;
  padding: 0;
  padding-inline-start: .75rem;
  border-inline-start: 3px solid var(--border);
  list-style: none;
  font-weight: 500;
}
.costs li { margin: 0 }
