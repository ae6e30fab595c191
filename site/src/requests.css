.request {
  display: flex;
  flex-wrap: wrap;
  align-items: center;
  gap: 0 0.6rem;
  padding-inline-start: var(--request-indent, 0);
  font-size: 0.8rem;
}
.request > button { min-height: 1.5rem; font-size: inherit; color: var(--pen) }
.wanted { color: var(--red); white-space: nowrap }
