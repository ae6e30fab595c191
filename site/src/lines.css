.name, .blank {
  display: flex;
  align-items: center;
  gap: 0.35rem;
  flex: 1;
  justify-content: start;
  min-width: 0;
  min-height: 2.3rem;
  padding: 0 0.5rem;
  border-radius: 4px;
  text-align: start;
}
.name { font: italic 1.1rem/1.1 var(--font-hand); color: var(--pen); overflow-wrap: anywhere }
.mine { font-weight: 700; background: #24408e14 }
button.name { justify-content: space-between; cursor: pointer }
button.name:hover { background: #24408e24 }
.eraser { flex: none; opacity: 0; color: var(--pencil) }
:is(.mine, :hover, :focus-visible) > .eraser { opacity: 1 }
.struck { text-decoration: line-through var(--red) }

.blank { font-size: 0.85rem; color: var(--pencil) }
button.blank { text-decoration: underline dotted; text-underline-offset: 0.3em; cursor: pointer }
button.blank:hover { color: var(--pen); background: #24408e14 }
.blank.deciding, button.deciding:hover { color: var(--ink); background: var(--highlighter); border-radius: 0.7em 0.25em }
button.deciding { font-weight: 700; text-decoration-style: solid }

@media screen and (56rem <= width < 72rem) {
  .name { padding-inline: 0.3rem; font-size: 1rem }
  .eraser { display: none }
}

/* On paper a blank line is left blank, for a real pen. */
@media print {
  .blank { font-size: 0; print-color-adjust: exact }
  .eraser { display: none }
  .name { font-size: 0.9rem; background: none }
}
