.stage {
  position: relative;
  grid-area: stage;
  overflow: hidden;
}

canvas {
  position: absolute;
  inset: 0;
  width: 100%;
  height: 100%;
}

/* The canvas draws each cloud. Its button is an unseen box, from above the cloud to the ground. */
.cloud {
  position: absolute;
  min-width: 0;
  min-height: 0;
  padding: 0;
  border: 0;
  border-radius: 1rem;
  background: none;
  box-shadow: none;
  cursor: pointer;
  touch-action: manipulation;
  -webkit-tap-highlight-color: transparent;
}

.cloud[aria-disabled="true"] { cursor: not-allowed }

/* In a short window the panel scrolls, and the whole cave stays in sight. */
@media (width > 52rem) {
  .stage { position: sticky; top: 0; height: 100dvh }
}
