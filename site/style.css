@import "stet/look";

@palette { color: #0f766e; gray: warm }

:root {
  --radius: 10px;
  --font-heading: "Iowan Old Style", "Palatino Linotype", Georgia, serif;
  --paper: light-dark(#faf5ea, #191715);
  --road: light-dark(#e6dcc5, #38332c);
  --trouble: light-dark(#a8380b, #fdab74);
  --trouble-tint: light-dark(#fff4ea, #33200f);
}

/* Each person has a hue, which gives their arrows, their background and their words. */
.person-0 { --hue: 25 }
.person-1 { --hue: 250 }
.person-2 { --hue: 145 }
.person-3 { --hue: 310 }
.person-4 { --hue: 70 }
.person-5 { --hue: 200 }
.person-6 { --hue: 355 }
.person-7 { --hue: 110 }
.person-8 { --hue: 280 }
.person-9 { --hue: 48 }
.person-10 { --hue: 172 }
.person-11 { --hue: 225 }

[class*="person-"] {
  --yarn: light-dark(oklch(.64 .15 var(--hue)), oklch(.72 .13 var(--hue)));
  --tint: light-dark(oklch(.94 .045 var(--hue)), oklch(.31 .055 var(--hue)));
  --ink: light-dark(oklch(.36 .09 var(--hue)), oklch(.92 .05 var(--hue)));
}

h2 { font-family: var(--font-heading); letter-spacing: 0 }

.app {
  display: grid;
  grid-template: auto minmax(0, 1fr) / minmax(0, 1fr);
  height: 100dvh;
  background: var(--paper);
}

.app > main {
  display: grid;
  grid-template: minmax(0, 1fr) / minmax(0, 1fr) 25.5rem;
  gap: 1.25rem;
  padding: 0 1.25rem 1.25rem;
}

.top { display: flex; align-items: center; gap: .5rem; padding: .7rem 1.25rem }

.stage { display: grid; grid-template: minmax(0, 1fr) auto / minmax(0, 1fr); gap: .5rem }
.easel { position: relative; display: grid; place-items: center; container-type: size }

.nobody {
  display: grid;
  place-items: center;
  width: 70cqmin;
  height: 70cqmin;
  padding: 10cqmin;
  border: 3px dashed var(--road);
  border-radius: 50%;
  color: var(--muted-foreground);
  font: italic 1.3rem var(--font-heading);
  text-align: center;
}

/* Most captions fit the ledge's least height, so the board seldom jumps as they change. */
.ledge {
  display: flex;
  align-items: center;
  gap: .5rem 1.25rem;
  min-height: 5.75rem;
  padding: .6rem 1.1rem;
  border: 1px solid var(--border);
  border-radius: 16px;
  background: var(--card);
}

.caption { position: relative; flex: 1 1 14rem; overflow-wrap: anywhere }
.caption h2 { margin: 0 0 .15rem; font-size: 1.3rem }
.caption p { margin: 0; color: var(--muted-foreground) }

/* What's said during a drag lies over the usual caption and takes no room, so the board can't move. */
.covered { visibility: hidden }
.cover { position: absolute; inset: 0; display: grid; align-content: safe center; overflow: hidden }

.untangle { height: 3rem; padding-inline: 1.4rem; font-size: 1.05rem }

/* The panel beside the board, and the rows that its lists share. */
.panel {
  display: flex;
  flex-direction: column;
  overflow: hidden;
  border: 1px solid var(--border);
  border-radius: 16px;
  background: var(--card);
  box-shadow: 0 6px 24px #0000000d;
}

.panel [role=tablist] { flex: none; gap: 0; margin: 0; padding: 0 .5rem }

.panel [role=tab] {
  flex: 1;
  padding-inline: 0;
  justify-content: center;
  height: 3rem;
  font-weight: 600;
}

.panel-body {
  margin: 0;
  position: relative;
  display: grid;
  grid-template-columns: minmax(0, 1fr);
  align-content: start;
  gap: 1.5rem;
  padding: 1.1rem;
  overflow: auto;
  overflow-wrap: anywhere;
}

.panel section { display: grid; grid-template-columns: minmax(0, 1fr); gap: .6rem }
.panel section > header { display: flex; align-items: center; gap: .4rem }
.panel h2 { flex: 1; margin: 0; font-size: 1.3rem }
.problem { margin: 0; color: var(--trouble); font-weight: 600 }
.hint { margin: 0; color: var(--muted-foreground) }

.actions { display: flex; flex-wrap: wrap; gap: .5rem }
.actions > * { flex: 1 }

.rows { margin: 0 -.5rem; padding: 0; list-style: none }
.rows > li { margin: 0 }

.entry {
  display: flex;
  align-items: center;
  gap: .6rem;
  width: 100%;
  padding: .5rem;
  border-radius: var(--radius);
  font-weight: 400;
  text-align: start;
}

.entry:hover { background: var(--muted) }
.what { display: grid; flex: 1; gap: .15rem; min-width: 0 }
.what small { color: var(--muted-foreground) }

.amount {
  font-size: 1rem;
  font-variant-numeric: tabular-nums;
  font-weight: 600;
  white-space: nowrap;
}

.name {
  padding: .12em .5em;
  border-radius: 1em;
  background: var(--tint);
  color: var(--ink);
  font-weight: 600;
}

dialog form h2 { margin: 0; font-size: 1.4rem }
.side-by-side { display: flex; align-items: end; gap: .6rem }
.side-by-side > label { flex: 1; min-width: 0 }
.aside { margin-inline-end: auto }

@media (width < 1200px) {
  .ledge { flex-wrap: wrap }
}

@media (width < 900px), (height < 500px) {
  .app { height: auto; min-height: 100dvh }
  .app > main { grid-template: auto 1fr / minmax(0, 1fr); gap: .75rem; padding: 0 .6rem .6rem }
  .top { padding-inline: .75rem }
  .easel { aspect-ratio: 800 / 640 }
}

/* A phone that's held sideways gives the board its whole height, with the ledge beside it if there's
   room. Unlike dvh, svh doesn't change as the browser's bars slide away. */
@media (width >= 620px) and (height < 500px) {
  .stage { display: flex; flex-wrap: wrap; align-items: start; justify-content: center }
  .easel { flex: none; max-width: 100%; height: calc(100svh - .5rem) }
  .ledge { flex: 1 1 20rem }
}

@media (width < 620px) {
  .easel { aspect-ratio: 400 / 470 }
  .ledge { align-content: start; min-height: 9.5rem }
  .untangle { width: 100% }
}
