.panel {
  grid-area: panel;
  display: flex;
  flex-direction: column;
  gap: 1rem;
  padding: 0 1.25rem 1.25rem;
}

/* This is tall enough for any message, so that the buttons below it don't move. */
.news {
  display: grid;
  align-content: center;
  gap: 0.6rem;
  min-height: 10rem;
  padding: 0.75rem 1rem;
  border: 1px solid #ffffff14;
  border-radius: 0.75rem;
  background: #1a1c2a;
  text-align: center;
  transition: background 0.5s, border-color 0.5s;
}

.news p { text-wrap: balance }
.news h3 { font-size: 1.35rem }
.news.won { border-color: var(--gold); background: #2b2416 }
.news.won h3, .gold { color: var(--gold) }
.news.bats_shut_in { border-color: var(--alarm); background: #2d1a1c }
.bats { color: var(--bat) }
.news.bats_shut_in h3, .bats.shut { color: var(--alarm) }

.onward { display: flex; align-items: center; gap: 0.75rem }
.onward p { margin: 0 }
.onward button { flex: auto }

.controls { display: flex; gap: 0.5rem }
.controls button { flex: 1; min-height: 2.5rem }

dl, dd { margin: 0 }
dt { color: var(--muted-foreground); font-size: 0.8rem; font-weight: 400 }
dd { font: 1.5rem/1.25 var(--font-heading); font-variant-numeric: lining-nums }

.goals { display: grid; grid-template-columns: 1fr 1fr; gap: 0.75rem; text-align: center }

.ledger { display: flex; gap: 0; padding-top: 1rem; border-top: 1px solid #ffffff14 }
.ledger div { position: relative; display: flex; flex: 1; flex-direction: column-reverse; text-align: center }
.ledger dd { color: var(--water) }
.ledger div::before { position: absolute; top: 0.3rem; left: -0.3rem; color: var(--muted-foreground) }
.ledger div:nth-child(2)::before { content: "=" }
.ledger div:nth-child(3)::before { content: "+" }

.legend {
  display: grid;
  gap: 0.3rem;
  margin: auto 0 0;
  padding: 0;
  color: var(--muted-foreground);
  font-size: 0.8rem;
}

.legend li { display: flex; align-items: center; gap: 0.75rem }
.legend li::before { content: ""; width: 2rem; border-top: var(--line) }
.legend .flowing { --line: 3px solid var(--water) }
.legend .waiting { --line: 2px dashed #dcc9a8 }
.legend .flight { --line: 3px dotted var(--bat) }

@media (max-width: 52rem) {
  .panel { padding-top: 0.75rem }
  .controls { order: -1 }
  .news { min-height: 5rem }
}

/* A win is kept in sight, so that nothing has to scroll to it. */
.news.won { position: sticky; top: 0; z-index: 1 }

/* In a small window it's a bar along the foot, since the cave's mouth is always higher than that. */
@media (max-width: 52rem), (max-height: 28rem) {
  .news.won {
    position: fixed;
    inset: auto 0 0;
    display: flex;
    flex-wrap: wrap;
    align-items: center;
    gap: 0 0.75rem;
    min-height: 0;
    padding: 0.4rem 1.25rem;
    border-width: 1px 0 0;
    border-radius: 0;
    font-size: 0.8rem;
    line-height: 1.3;
    text-align: start;
  }

  .news.won [role="status"] { flex: 1 1 10rem }
  .news.won h3 { margin: 0; font-size: 1.1rem }
  .onward { flex-direction: column; align-items: stretch; gap: 0.25rem }
  .news.won button { min-height: 2.5rem }

  /* A control that gets the focus comes out from under the bar. */
  .news.won ~ .controls button { scroll-margin-bottom: 6rem }

  /* This stands in for the news, since a page that got shorter might scroll. */
  .panel:has(.won) { padding-bottom: 12.5rem }
}

@media (width > 52rem) {
  .news.won { max-width: 22rem }
}
