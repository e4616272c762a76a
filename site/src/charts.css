.swatch {
  display: inline-block;
  width: .7em;
  height: .7em;
  margin-inline-end: .45em;
  border-radius: .2em;
  background: var(--swatch);
}
