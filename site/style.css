@import "stet/look";

@palette { color: #d9a93f; gray: cool }

:root {
  --font-heading: "Iowan Old Style", "Palatino Linotype", Palatino, Georgia, "Liberation Serif", serif;
  --font-sans: "Avenir Next", "Segoe UI", Helvetica, Arial, sans-serif;
  --font-size: 15px;
  --night: #131934;
  --paper: #f8f0dc;
  --ink: #1b2350;
  --haze: #b4bbd8;
  --gold: #f0c24f;
  --silver: #cdd5e1;
  --bronze: #d99563;
}

body { background: var(--night) }
h1, h2, h3 { margin: 0; font-family: var(--font-heading) }
button.quiet { background: #ffffff1c; color: var(--paper) }
button.quiet:hover { background: #ffffff30 }
dialog.confirm { background: #1c2447; overflow-wrap: anywhere }
dialog.confirm h2 { margin-bottom: 1rem }
canvas { display: block; width: 100%; height: auto; aspect-ratio: 1 }

.eyebrow {
  color: var(--gold);
  font: bold 0.72rem var(--font-sans);
  letter-spacing: 0.14em;
  text-transform: uppercase;
}

.seal-none { --seal: var(--haze) }
.seal-gold { --seal: var(--gold) }
.seal-silver { --seal: var(--silver) }
.seal-bronze { --seal: var(--bronze) }
