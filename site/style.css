@import "stet/look";

@palette { color: #31479e; gray: warm }

:root { --font-heading: "Iowan Old Style", Charter, "Palatino Linotype", Georgia, serif }

h1, h2, h3, p, li { overflow-wrap: anywhere }
.shell > main > form.card { max-width: 30rem }

.shortlist-header { flex-wrap: nowrap; align-items: start }
.panel { display: grid; grid-template-columns: minmax(0, 1fr); gap: 2.5rem }
.panel > section { padding-top: 0; border-top: 0 }
.panel header, .panel form > p { margin: 0 }
.panel thead th, .panel thead th * { white-space: normal }
.headline { font: 700 1.75rem/1.2 var(--font-heading) }
.prose-text { max-width: 48rem; white-space: pre-line }

.tiles {
  display: grid;
  grid-template-columns: repeat(auto-fill, minmax(min(var(--tile-width, 19rem), 100%), 1fr));
  gap: 1rem;
  padding: 0;
  list-style: none;
}
.tiles > li { margin: 0; align-content: start }

/* What someone is asked to do next: an icon, some words and the buttons. */
.callout {
  display: flex;
  flex-wrap: wrap;
  align-items: center;
  gap: .75rem 1rem;
  padding: .875rem 1.25rem;
  border-radius: var(--radius);
  background: color-mix(in oklab, var(--primary) 9%, var(--background));
}
.callout > svg { width: 1.25rem; height: 1.25rem; color: var(--primary-text) }
.callout > p { flex: 1 1 14rem; max-width: none; margin: 0 }
.callout > .row > button:not(.primary, .ghost, :hover) {
  background: var(--card);
  box-shadow: 0 0 0 1px var(--border);
}

/* Each criterion's color. Neighbors differ in lightness as well as in hue. */
.criterion-0 { --swatch: light-dark(#3f5bc4, #7f96ee) }
.criterion-1 { --swatch: #eba430 }
.criterion-2 { --swatch: #1f9485 }
.criterion-3 { --swatch: #e77b78 }
.criterion-4 { --swatch: light-dark(#7d4aa8, #a677d0) }
.criterion-5 { --swatch: #6ebbe6 }
.criterion-6 { --swatch: #94653f }
.criterion-7 { --swatch: #a3bd52 }
[class*="criterion-"] { print-color-adjust: exact }

/* Signing in */
.welcome {
  display: grid;
  grid-template-columns: repeat(auto-fit, minmax(min(20rem, 100%), 1fr));
  gap: 3rem;
  place-content: center;
  align-items: center;
  max-width: 60rem;
  min-height: 100dvh;
  margin-inline: auto;
  padding: 1.5rem;
}
.welcome h1 { font-size: clamp(2rem, 5vw, 2.75rem); line-height: 1.1 }
.welcome h1 em { display: block; color: var(--primary-text) }
.welcome h1 + p { font-size: 1.125rem }
.welcome ol { color: var(--muted-foreground) }
.welcome > .stack > svg { width: 3rem; height: 3rem; color: var(--primary-text) }
.sign-in { width: 100%; max-width: 24rem; margin-inline: auto }
.signed-out { visibility: hidden }
.sign-in-again { width: 26rem; border: 0; background: none; box-shadow: none }
.sign-in-again[open] { display: grid; gap: 1rem }
.sign-in-again > .row { order: -1 }
.sign-in-again::backdrop { background: var(--background) }
fieldset[name=code] { display: contents }
