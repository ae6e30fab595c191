.slips { display: grid; gap: 0.85rem; margin: 0; padding: 0; list-style: none }
.slip {
  display: flex;
  flex-wrap: wrap;
  align-items: center;
  justify-content: space-between;
  gap: 0.75rem 1.25rem;
  margin: 0;
  padding: 1rem 1.25rem;
  border-inline-start: 4px double #d98b84;
}
.about { flex: 1 1 18rem }
.about h3 { margin: 0 0 0.15rem; font: 700 1.15rem/1.3 var(--font-heading) }
.about p { margin: 0; font-size: 0.9rem; color: var(--pencil) }
.halves { --column-width: 26rem; --gap: 2.5rem }
.halves > div { --gap: 0.75rem }
.halves h2:not(:first-child) { margin-top: 1.5rem }
.chances small { white-space: normal }
