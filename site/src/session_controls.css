.recount { padding: 0.3rem 0.5rem; font: inherit; color: inherit; text-decoration: underline dotted var(--pencil); text-underline-offset: 0.25em; cursor: pointer }
.recount:hover { color: var(--pen) }
