.sheet { padding: clamp(1rem, 3vw, 2.25rem) }
.sheet > header {
  display: flex;
  flex-wrap: wrap;
  justify-content: space-between;
  align-items: end;
  gap: 0.5rem 2rem;
  padding-bottom: 1rem;
  border-bottom: 4px double var(--ink);
}
.sheet h1 { font-size: 2.4rem; line-height: 1.1; color: var(--green) }
.sheet .eyebrow { font-size: 0.75rem }
.sheet .empty { margin-top: 1.5rem }
.instructions { max-width: 27rem; font-family: var(--font-heading); font-style: italic; color: var(--pencil) }

.week { margin-top: 1.25rem; padding: 0; border: 0; break-inside: avoid }
.week > summary { display: flex; align-items: baseline; gap: 0.75rem; padding: 0.4rem 0; margin: 0 }
.week h2 { font-size: 1.2rem }
.week summary span { font-size: 0.85rem; font-weight: 400; color: var(--pencil) }
.week ol { margin: 0; padding: 0; list-style: none }

.empty button + p { margin-top: 2rem }
