.headline { display: none }

@media (max-width: 52rem) {
  /* No spike's number is in the lowest fifth of the picture. */
  .headline {
    position: relative;
    grid-area: stage;
    align-self: end;
    display: flex;
    align-items: end;
    height: 20%;
    pointer-events: none;
  }
}

/* It lies over the river, and rises if a notice has pushed that below the window's edge. */
p {
  position: sticky;
  bottom: 0;
  flex: 1;
  margin: 0;
  padding: 0.15rem 0.5rem;
  background: var(--gold);
  color: var(--night);
  font-size: 0.8125rem;
  font-weight: 600;
  line-height: 1.3;
  text-align: center;
}

.shut p { background: var(--alarm) }
