@import "stet/look";

@palette { color: #24593f; gray: warm }

:root {
  --font-size: 16px;
  --font-heading: "Iowan Old Style", "Palatino Linotype", Palatino, Georgia, "Liberation Serif", serif;
  --font-hand: "Bradley Hand", "Segoe Print", var(--font-heading);

  /* The stationery, which is the same in light and dark. */
  --paper: #fdfaf0;
  --ink: #26231d;
  --pen: #24408e;
  --highlighter: #ffe97d;
  --pencil: #69635a;
  --rule: #c5d3df;
  --green: #1f6642;
  --red: #a8322a;
}

.brand, h2 { font-family: var(--font-heading) }
.brand { font-size: 1.15rem }
.paper {
  background: var(--paper);
  color: var(--ink);
  border-radius: 3px;
  box-shadow: 0 0 0 1px #3b2f1a1f, 0 6px 24px #3b2f1a1f;
}
.eyebrow { font-size: 0.85rem; font-weight: 600; letter-spacing: 0.16em; text-transform: uppercase }

.highlighted { background: var(--highlighter); color: var(--ink); font-weight: 600 }
.highlighted:hover { filter: brightness(0.95) }
/* A dialog is drawn beside its button, and shouldn't take on the look of that cell. */
dialog { font: 400 var(--font-size)/1.5 var(--font-sans); text-align: start; white-space: normal }
.alert p { margin: 0 }
.reminder { display: flex; flex-wrap: wrap; align-items: center; gap: 0.4rem 0.6rem }
.reminder > div { flex: 1 1 14rem }
.pair { display: grid; grid-template-columns: 1fr 1fr; gap: 1rem }
.two-lines { display: grid }
.two-lines small { color: var(--muted-foreground) }

/* The librarian's five links need the room on a tablet. */
@media (width < 66rem) {
  .own-name { display: none }
}
@media (48rem < width < 56rem) {
  .shell > header nav svg { display: none }
}

@media print {
  .shell > header, .screen-only { display: none }
  .paper { background: none; box-shadow: none }
  main:has(.notice-page) { padding: 0 }
}

/* Signing in */
.sign-in { width: 100%; max-width: 24rem; margin-inline: auto }
.signed-out { visibility: hidden }
.sign-in-again { width: 26rem; border: 0; background: none; box-shadow: none }
.sign-in-again[open] { display: grid; gap: 1rem }
.sign-in-again > .row { order: -1 }
.sign-in-again::backdrop { background: var(--background) }
fieldset[name=code] { display: contents }
