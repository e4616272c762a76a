.stepper {
  display: flex;
  gap: .75rem;
  margin-bottom: 1.25rem;
  padding: 0;
  list-style: none;
  color: var(--muted-foreground);
}
.stepper li { display: flex; align-items: center; gap: .5rem; margin: 0; white-space: nowrap }
.stepper li:not(:last-child) { flex: 1 }
.stepper li:not(:last-child)::after { content: ""; flex: 1; border-top: 2px solid var(--border) }
.stepper li.done::after { border-color: var(--primary) }
.stepper b { font-weight: 500 }
.stepper span {
  display: grid;
  place-items: center;
  width: 1.625rem;
  height: 1.625rem;
  border: 2px solid var(--border);
  border-radius: 50%;
  font-size: .8rem;
  font-weight: 600;
}
.stepper [aria-current] { color: var(--primary-text) }
.stepper [aria-current] span { border-color: var(--primary) }
.stepper .done span {
  border-color: var(--primary);
  background: var(--primary);
  color: var(--primary-foreground);
}

@media (max-width: 40rem) {
  .stepper li:not([aria-current]) b { display: none }
}
