@import "stet/look";

@palette { color: #1b6489; gray: warm }

:root {
  --font-heading: Georgia, "Iowan Old Style", "Times New Roman", serif;
  --envelope: #f6eddb;
  --paper: #fffaf0;
  --ink: #22384a;
  --rule: #e0d2b6;
  --postal-red: #c43f30;
}

/* The page is an airmail envelope, with stripes along its top. */
body {
  min-height: 100dvh;
  color: var(--ink);
  background:
    repeating-linear-gradient(-45deg,
      var(--postal-red) 0 14px, var(--paper) 14px 28px, #1b6489 28px 42px, var(--paper) 42px 56px)
      top / 100% 7px no-repeat,
    var(--envelope);
}

/* The sea is as wide as it can be while the toolbar stays in the window. */
.page {
  display: grid;
  grid-template-columns: minmax(0, max(40rem, (100dvh - 14.5rem) * 1.5)) 22rem;
  justify-content: center;
  gap: 0.6rem 1.25rem;
  padding: 1.1rem 1.25rem 0.5rem;
  background: none;
  color: inherit;

  /* A long remark mustn't give the window more to scroll through. */
  align-content: start;
  min-height: 100dvh;
  overflow-y: clip;
}

.masthead {
  grid-column: 1 / -1;
  display: flex;
  flex-wrap: wrap;
  align-items: center;
  justify-content: space-between;
  gap: 0.5rem 1rem;
}

.masthead h1 { margin: 0; font-size: 1.9rem; font-style: italic; line-height: 1.1 }
.masthead hgroup p { margin: 0 }
.masthead .help { margin-inline-end: auto }

.waiting { grid-column: 1 / -1; padding-block: 20dvh; text-align: center }
.waiting p { margin: 0 0 1rem; font: italic 1.4rem var(--font-heading) }

h2 { font-family: var(--font-heading) }
dialog { background: var(--paper); color: var(--ink) }

/* Names are shown in these. One keeps its spaces, and may be a single word that's wider than a line. */
.island, .letter, .remark, .brief p, .toast { white-space: pre-wrap; overflow-wrap: anywhere }

.toast { background: var(--paper); font: italic bold 1rem var(--font-heading) }

@media (width < 60rem) {
  .page { grid-template-columns: minmax(0, 1fr); padding-inline: 0.6rem }
}

@media (width < 40rem) {
  .masthead { column-gap: 0 }
  .masthead h1 { font-size: 1.15rem }
  .masthead hgroup p { display: none }
  .masthead .help { margin: 0; padding-inline: 0.2rem }
}
