.notice-page { width: 100%; max-width: 42rem; margin-inline: auto }
.next-opening { align-self: center; justify-self: center; font: 600 1.15rem var(--font-heading); white-space: normal; text-wrap: balance }

.notice {
  padding: clamp(1.5rem, 6vw, 3rem);
  font-family: var(--font-heading);
  outline: 3px double var(--green);
  outline-offset: -0.8rem;
}
.notice p { max-width: none; margin: 0 }
.notice header { display: grid; gap: 0.4rem; text-align: center }
.notice h1 { font-size: clamp(2rem, 8vw, 3rem); line-height: 1.1; color: var(--green) }
.notice .sample-warning { font-weight: 700; color: var(--red); text-wrap: balance }
.notice dl { display: block; margin-block: 1.5rem; border-top: 2px solid var(--ink) }
.notice footer { display: grid; gap: 0.3rem; text-align: center; font-size: 0.9rem; color: var(--pencil) }

.notice-day {
  display: flex;
  justify-content: space-between;
  align-items: baseline;
  gap: 1rem;
  padding: 0.65rem 0.5rem;
  border-bottom: 1px solid var(--rule);
  color: var(--pencil);
  font-size: clamp(1.05rem, 4.5vw, 1.3rem);
}
.notice-day dt { flex: none; color: inherit; font-size: inherit }
.notice-day dt span { display: inline-block; font-size: 0.75em; font-weight: 400; color: var(--pencil) }
.notice-day dd { margin: 0; text-align: end; font-style: italic }
.notice-day small { display: block; font-size: var(--explanation-size); font-style: italic; font-weight: 400; color: var(--red); overflow-wrap: anywhere }
.notice-day.is-open { color: var(--ink) }
.notice-day.is-open dd { font-style: normal; font-weight: 700; white-space: nowrap }
.notice-day.is-open small { white-space: normal }

@media screen {
  .notice-day[aria-current] { background: color-mix(in srgb, var(--green) 9%, transparent) }
}

/* notice_fit.stet sizes the type so that a week fits on one page. It counts on the heights and the
   padding below, so change it when you change them, and give any new height in ems. */
@media print {
  .next-opening { display: none }
  .notice-page { max-width: none }
  .notice {
    --smallest-hours: 16.2pt;  /* still 16 once it's rounded */
    display: flex;
    flex-direction: column;
    min-height: 240mm;
    padding: 1.2em 9mm;
    outline-offset: -3px;
    font-size: clamp(var(--smallest-hours), var(--type-size), 23pt);
    line-height: var(--line-height);
  }
  .notice header, .notice footer { gap: 0.25em; margin: 0 }
  .notice h1 { font-size: 2.1em }
  .notice header p { font-size: 0.68em }
  .notice footer { font-size: 0.55em }
  .notice dl { flex: 1; display: flex; flex-direction: column; gap: 0; margin-block: 0.5em }

  /* The day's name floats, so that an explanation has the whole width below it. */
  .notice-day { flex: 1 0 auto; display: block; align-content: center; padding: 0.15em 0; font-size: 1em; break-inside: avoid }
  .notice-day dt { float: inline-start; line-height: 1 }
  .notice-day small { clear: both; line-height: var(--line-height) }
  .notice-day .closed-hours { font-size: var(--smallest-hours) }

  /* A long reason shrinks to fit on one line. */
  .notice-day .reason { display: inline-block; font-size: min(1em, var(--reason-size)) }
}
