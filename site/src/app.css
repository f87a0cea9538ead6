main {
  display: grid;
  grid-template: "head stage" auto "panel stage" 1fr / 22rem 1fr;
  min-height: 100dvh;
}

header {
  grid-area: head;
  display: grid;
  grid-template-columns: 1fr auto;
  align-items: center;
  gap: 0.75rem 0.5rem;
  padding: 1rem 1.25rem 0.75rem;
}

.tools { display: flex; justify-content: end }
hgroup { grid-column: 1 }
h1 { margin: 0; color: var(--gold); font-size: 1.4rem; font-style: italic; font-weight: 400 }
h2 { font-size: 1.7rem; font-weight: 400; line-height: 1.1 }
hgroup p { font-size: 0.72rem; letter-spacing: 0.12em; text-transform: uppercase }
.lesson { grid-column: 1 / -1; min-height: 4lh; color: #cfd0dc }
.lesson.wild { min-height: 2lh }
.lesson p { margin: 0 }
.linked { color: var(--gold) }
.bad-link { grid-column: 1 / -1; color: var(--alarm) }

.waiting {
  grid-area: stage;
  display: flex;
  align-items: center;
  justify-content: center;
  gap: 0.75rem;
  background: #1a1c2a;
}

@media (max-width: 52rem) {
  main {
    --picture: min(112vw, 70dvh);
    grid-template: "head" auto "stage" var(--picture) "panel" 1fr / minmax(0, 1fr);
  }

  header { gap: 0.4rem; padding-top: 0.6rem }

  /* A wild cave has a row of buttons too. Its picture gives a little, to stay clear of a win's bar. */
  main:has(.lesson.wild) { --picture: min(112vw, 70dvh, max(23rem, 100dvh - 17rem)) }
  header:has(.lesson.wild) { padding-bottom: 0.4rem }
  h2 { font-size: 1.5rem }
  .lesson { min-height: 0; font-size: 0.875rem }
}
