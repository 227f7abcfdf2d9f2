@import "stet/look";
@import "./styles/workshop.css";
@import "./styles/scene.css";

@palette { color: #ffc61a; gray: neutral }

/* Junkanoo takes to the street in the small hours, so the page is always dark. */
:root {
  --night: #170d26;
  --raised: #261a3a;
  --line: #4a3b63;
  --cream: #fff6e6;
  --dim: #c3b5d8;
  --gold: #ffc61a;
  --pink: #ff4fa3;
  --aqua: #12c9d6;

  --background: var(--night);
  --foreground: var(--cream);
  --card: var(--raised);
  --popover: var(--raised);
  --muted: light-dark(#f5f5f5, #32244b);
  --accent: light-dark(#f5f5f5, #352650);
  --muted-foreground: var(--dim);
  --border: var(--line);
  --radius: 10px;
  --font-heading: "Rockwell", "Rockwell Nova", "Roboto Slab", "DejaVu Serif", Georgia, serif;
}

body {
  background: var(--night);
}

canvas {
  display: block;
}

h1,
h2,
p {
  margin: 0;
}

:is(.button, button):not(.primary, .ghost, .plain, .link) {
  background: var(--accent);

  &:hover {
    background: var(--line);
  }
}

@media (min-width: 1600px) and (min-height: 960px) {
  html {
    font-size: 120%;
  }
}
