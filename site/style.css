@import "stet/look";

@palette { color: #0f766e; gray: warm }

:root {
  --radius: 10px;
  --font-heading: "Iowan Old Style", "Palatino Linotype", Georgia, serif;
  --paper: light-dark(#faf5ea, #191715);
  --road: light-dark(#e6dcc5, #38332c);
}

/* Each person has a hue, which gives their arrows, their background and their words. */
.person-0 { --hue: 25 }
.person-1 { --hue: 250 }
.person-2 { --hue: 145 }
.person-3 { --hue: 310 }
.person-4 { --hue: 70 }
.person-5 { --hue: 200 }
.person-6 { --hue: 355 }
.person-7 { --hue: 110 }
.person-8 { --hue: 280 }
.person-9 { --hue: 48 }
.person-10 { --hue: 172 }
.person-11 { --hue: 225 }

[class*="person-"] {
  --yarn: light-dark(oklch(.64 .15 var(--hue)), oklch(.72 .13 var(--hue)));
  --tint: light-dark(oklch(.94 .045 var(--hue)), oklch(.31 .055 var(--hue)));
  --ink: light-dark(oklch(.36 .09 var(--hue)), oklch(.92 .05 var(--hue)));
}

.app { display: grid; grid-template: auto minmax(0, 1fr) / minmax(0, 1fr); height: 100dvh; background: var(--paper) }
.app > main { display: grid; grid-template: minmax(0, 1fr) / minmax(0, 1fr) 25.5rem; gap: 1.25rem; padding: 0 1.25rem 1.25rem }

.top { display: flex; align-items: center; gap: .5rem; padding: .7rem 1.25rem }

.stage { display: grid; grid-template: minmax(0, 1fr) auto / minmax(0, 1fr); gap: .5rem }
.easel { position: relative; display: grid; place-items: center; container-type: size }

@media (width < 900px) {
  .app { height: auto; min-height: 100dvh }
  .app > main { grid-template: auto 1fr / minmax(0, 1fr); gap: .75rem; padding: 0 .6rem .6rem }
  .top { padding-inline: .75rem }
  .easel { aspect-ratio: 800 / 640 }
}

@media (width < 620px) {
  .easel { aspect-ratio: 400 / 470 }
}
