.session {
  display: grid;
  grid-template-columns: 9rem repeat(4, minmax(0, 1fr)) 5.25rem 8.75rem;
  min-height: 3.25rem;
  margin: 0;
  border-bottom: 1px solid var(--rule);
}
.session > div { display: flex; align-items: center; min-width: 0 }
.heads {
  min-height: 0;
  border-bottom-color: var(--ink);
  font-size: 0.68rem;
  font-weight: 600;
  letter-spacing: 0.08em;
  line-height: 1.2;
  text-transform: uppercase;
  color: var(--pencil);
}
.heads > div { padding-block: 0.3rem; align-items: end }
.heads .line { padding-inline: 0.85rem }

.when { display: grid; line-height: 1.25 }
.margin { justify-content: space-between; border-inline-end: 3px double #d98b84 }
.when b { font-family: var(--font-heading); font-size: 1.05rem }
.when span { font-size: 0.85rem; color: var(--pencil) }
.line { padding: 0.3rem 0.35rem; border-inline-end: 1px solid var(--rule) }
.entry { display: grid; flex: 1; min-width: 0; --request-indent: 0.5rem }
.books, .verdict { justify-content: center; text-align: center }
.books { border-inline-end: 1px solid var(--rule) }
.count { font-family: var(--font-heading); font-size: 1.1rem; font-weight: 700 }
.is-none .count { font-weight: 400; color: var(--pencil) }
.has-ended { background: #3b2f1a0d }

@media print, (width >= 56rem) {
  .label { position: absolute; clip-path: inset(50%); width: 1px; height: 1px; overflow: hidden }
}

@media print {
  .session { grid-template-columns: 7rem repeat(4, minmax(0, 1fr)) 5rem 7.5rem; min-height: 2.5rem }
}

/* On a narrow screen each session becomes a slip, with its lines one above another. */
@media screen and (width < 56rem) {
  .heads { display: none }
  .session { grid-template-columns: 1fr auto; padding-block: 0.75rem; border-top: 1px solid var(--ink); border-bottom: 0 }
  .session > div { border-inline-end: 0 }
  .margin { justify-content: start; gap: 0.5rem }
  .session > .verdict { grid-area: 1 / 2; max-width: 11rem }
  .line, .books { grid-column: 1 / -1; justify-content: start; min-height: 2.75rem; padding: 0.15rem 0 }
  .line { border-bottom: 1px solid var(--rule) }
  .line:not(:has(.entry > *)) { min-height: 2rem }
  .books { min-height: 2rem }
  .count:not(:has(button)) { padding-inline: 0.5rem }
  .label { flex: none; width: 7rem; font-size: 0.85rem; color: var(--pencil); text-align: start }
}
