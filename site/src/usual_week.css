.usual-week { display: grid; grid-template-columns: repeat(auto-fit, minmax(9rem, 1fr)); gap: 0.5rem }
.usual-week > div { padding: 0.6rem 0.25rem 0.4rem 0.6rem; border: 1px solid var(--border); border-radius: var(--radius) }
.usual-week dt { font: 700 1rem var(--font-heading); color: var(--foreground) }
.usual-week dd { display: flex; justify-content: space-between; align-items: center; min-height: 2rem; margin: 0; font-size: 0.85rem }
