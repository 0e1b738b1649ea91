@import "stet/look";
@import "./marks.css";
@import "./details.css";
@import "./form_dialog.css";

@palette { color: #27549b; gray: warm }

/* The colors are those of an airmail envelope: blue for letters going out, red for those coming home. */
:root {
  --font-heading: "Iowan Old Style", "Palatino Linotype", Palatino, Georgia, "Liberation Serif", serif;
  --paper: light-dark(#f5efe3, #191714);
  --sheet: light-dark(#fffdf8, #24211d);
  --rule: light-dark(#e7dfcf, #3a352e);
  --outward: light-dark(#27549b, #8fb5f2);
  --homeward: light-dark(#b0432c, #f09a82);
  --together: light-dark(#2f7350, #7fcba1);
  --festive: light-dark(#8a4d96, #d7a6e2);
}

.outward { --ink: var(--outward); }
.homeward { --ink: var(--homeward); }
.together { --ink: var(--together); }

html, body { background: var(--paper); }

body::before {
  content: "";
  display: block;
  height: 10px;
  background: repeating-linear-gradient(-45deg,
    var(--outward) 0 18px, var(--sheet) 18px 30px, var(--homeward) 30px 48px, var(--sheet) 48px 60px);
}

.page { overflow-wrap: anywhere; max-width: 1228px; margin-inline: auto; padding: 1.5rem 1.5rem 3rem; }
.page > main { display: grid; grid-template-columns: minmax(0, 1fr); gap: 1.25rem; }

.masthead { display: flex; flex-wrap: wrap; align-items: center; justify-content: space-between; gap: 1rem; margin-bottom: 1.25rem; }
.masthead h1 { font-size: clamp(1.6rem, 4vw, 2.3rem); letter-spacing: -0.01em; }
button.log { border-color: transparent; background: var(--ink); color: var(--sheet); }
button.log:hover { background: color-mix(in srgb, var(--ink) 85%, var(--foreground)); }

:where(.sheet, .welcome, .form-dialog) :where(p, h2, h3) { margin: 0; }
h2 { font-family: var(--font-heading); }

.welcome {
  display: flex;
  flex-wrap: wrap;
  align-items: center;
  justify-content: space-between;
  gap: 0.6rem 1.5rem;
  padding: 0.6rem 0.6rem 0.6rem 1.25rem;
  border: 1px dashed var(--muted-foreground);
  border-radius: 10px;
}
.welcome .start { background: var(--foreground); color: var(--sheet); }
.welcome p { flex: 1 1 20rem; }

.sheet {
  --background: var(--sheet);
  padding: 1.25rem;
  border: 1px solid var(--rule);
  border-radius: 10px;
  background: var(--sheet);
  box-shadow: 0 1px 2px rgb(60 40 10 / 6%);
}
.sheet button.small:not(.ghost) { box-shadow: inset 0 0 0 1px color-mix(in srgb, var(--foreground) 14%, transparent); }
.sheet.exchange { padding: 0; overflow: hidden; }

.panel { display: grid; grid-template-columns: minmax(0, 1fr); align-content: start; gap: 0.9rem; outline: none; }
.panel h2 { display: flex; align-items: center; gap: 0.5rem; font-size: 1.25rem; }
.panel h2 svg { color: var(--muted-foreground); }
.panel > header { display: flex; flex-wrap: wrap; align-items: center; justify-content: space-between; gap: 0.5rem; }
.panel .group { margin-top: 0.4rem; font: 600 0.78rem var(--font-sans); letter-spacing: 0.06em; text-transform: uppercase; color: var(--muted-foreground); }

.panels { display: grid; grid-template-columns: minmax(0, 3fr) minmax(0, 2fr); gap: 1.25rem; }
.panels .side { display: grid; grid-template: auto 1fr / minmax(0, 1fr); gap: inherit; }

.unrecorded { justify-self: start; }
.when { display: flex; flex-wrap: wrap; align-items: baseline; gap: 0.2rem 0.6rem; }
.when strong { color: var(--together); }
.inline-form { display: flex; flex-flow: row wrap; align-items: end; gap: 0.5rem; }
.inline-form > button { align-self: end; }
.inline-form p { flex-basis: 100%; }

.entries { display: grid; gap: 1rem; margin: 0; padding: 0; list-style: none; }
.entries:empty { display: none; }
.entries > li { display: grid; gap: 0.2rem; margin: 0; padding-left: 0.8rem; border-left: 3px solid var(--ink, var(--rule)); }
.entries > .topic { grid-template-columns: minmax(0, 1fr) auto; align-items: start; gap: 1rem; }
.topic .why { margin-top: 0.2rem; }
.why .badge { margin-right: 0.2rem; }
.asked { white-space: nowrap; }
.entries h3 { font: 600 1rem var(--font-sans); }
.entries .row { margin-top: 0.3rem; }
.sender { font-weight: 600; color: var(--ink); }
.quote { font: italic 1.05rem/1.35 var(--font-heading); }
.why { font-size: 0.88rem; color: var(--muted-foreground); }

@media (max-width: 52rem) {
  .panels { grid-template-columns: minmax(0, 1fr); }
}

@media (max-width: 40rem) {
  .page { padding: 1rem 0.75rem 2rem; }
  .sheet { padding: 1rem; }
  .entries > .topic { grid-template-columns: minmax(0, 1fr); justify-items: start; gap: 0.4rem; }
}

/* Phones are seldom allowed in a visiting room, so what's printed is the list for the visit. */
@media print {
  html, body { background: none; }
  body::before, .masthead .row, .page > main > :not(.panels), .panels .side, .inline-form,
  #visit button.small, .when button { display: none; }
  .panels { display: block; }
  .sheet { padding: 0; border: 0; background: none; box-shadow: none; }
  #visit button.link { color: inherit; text-decoration: none; }
  .entries > li { padding-bottom: 2rem; break-inside: avoid; }
}
