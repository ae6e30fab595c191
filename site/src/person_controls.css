.clearances { display: flex; gap: 0.35rem }
.clearances button { border-radius: 99px; border: 1px dashed var(--input); background: none; box-shadow: none; color: var(--muted-foreground) }
.clearances button[aria-pressed=true] {
  border: 1px solid var(--primary);
  background: var(--primary);
  color: var(--primary-foreground);
}

@media (width < 40rem) {
  .clearances { flex-wrap: wrap }
}
