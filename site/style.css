@import "stet/look";

@palette { color: #f0b64f; gray: cool }

:root {
  --font-heading: "Iowan Old Style", "Palatino Linotype", Palatino, Georgia, "Liberation Serif", serif;
  --night: #12131d;
  --gold: #ffce6e;
  --water: #6cc8ea;
  --bat: #cdb2f5;
  --alarm: #ff9c8a;
}

body, main { background: var(--night) }
dialog { background: #1a1c2a }
h1, h2, h3 { font-family: var(--font-heading) }

dialog header { display: flex; flex-direction: row; align-items: center; justify-content: space-between }
dialog h2 { font-size: 1.6rem; font-weight: 400 }
