.stage {
  position: relative;
  grid-area: stage;
  overflow: hidden;
}

canvas {
  position: absolute;
  inset: 0;
  width: 100%;
  height: 100%;
}

/* The canvas draws each cloud. Its button is an unseen box, from above the cloud to the ground. */
.cloud {
  position: absolute;
  min-width: 0;
  min-height: 0;
  padding: 0;
  border: 0;
  border-radius: 1rem;
  background: none;
  box-shadow: none;
  cursor: pointer;
  touch-action: manipulation;
  -webkit-tap-highlight-color: transparent;
}

.cloud[aria-disabled="true"] { cursor: not-allowed }

.warning {
  position: absolute;
  width: 100%;
  container-type: inline-size;
  pointer-events: none;
}

/* The words are centered on their cloud, unless that would take them past the picture's edge. */
.warning p {
  width: max-content;
  margin: 0;
  padding: 0 0.6em;
  translate: clamp(2px, var(--x) - 50%, 100cqw - 100% - 2px);
  border-radius: 0.4em;
  background: var(--alarm);
  color: var(--night);
  font-size: min(14px, 0.85 * var(--height));
  font-weight: 700;
  line-height: var(--height);
}

.warning::after {
  content: "";
  position: absolute;
  left: calc(var(--x) - var(--tail));
  border: var(--tail) solid transparent;
  border-top-color: var(--alarm);
}

/* In a short window the panel scrolls, and the whole cave stays in sight. */
@media (width > 52rem) {
  .stage { position: sticky; top: 0; height: 100dvh }
}
