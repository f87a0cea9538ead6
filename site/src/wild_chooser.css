.wild { display: flex; flex-direction: column; gap: 0.75rem; min-width: 0 }
h3 { margin: 0; font-size: 1.25rem; font-weight: 400 }
form { display: grid; gap: 0.75rem; max-width: 24rem }
.segmented { display: flex; width: 100% }
.segmented button { flex: 1 }
.entry { display: grid; grid-template-columns: minmax(0, 1fr) auto; align-items: end; gap: 0.5rem }
[role="alert"] { color: var(--alarm) }

ul {
  display: grid;
  grid-template-columns: repeat(auto-fill, minmax(14rem, 1fr));
  gap: 0.4rem;
  max-height: 22rem;
  margin: 0;
  padding: 0;
  overflow-y: auto;
  list-style: none;
}

li { margin: 0 }

li button {
  display: flex;
  align-items: baseline;
  justify-content: space-between;
  width: 100%;
  padding: 0.5rem 0.75rem;
  border: 1px solid #ffffff1f;
  border-radius: 0.6rem;
  outline-offset: -2px;
  background: var(--night);
}

li button:is(:hover, [aria-current="true"]) { border-color: var(--gold) }
small { color: var(--muted-foreground) }
small.won { color: var(--gold) }
