@import "stet/look";

@palette { color: #8a5fd0 }

:root {
  --font-heading: "Iowan Old Style", "Palatino Linotype", Palatino, Georgia, "Liberation Serif", serif;
  --radius: 8px;
  --night: #191325;
  --panel: #261d36;
  --raised: #342848;
  --edge: #4a3c63;
  --paper: #fdf3dc;
  --ink: #241a2e;
  --faint: #bfb2d1;
  --brass: #ffd166;

  /* The look's dialogs and buttons take their colors from these. */
  --background: light-dark(#fff, #191325);
  --popover: light-dark(#fff, #261d36);
  --card: light-dark(#fff, #261d36);
  --secondary: light-dark(#fff, #342848);
  --accent: light-dark(#fff, #342848);
  --muted: light-dark(#fff, #342848);
  --border: light-dark(#fff, #4a3c63);
}

/* These match scene/emblem.stet. */
.thread-love { --thread: #ff8fa8 }
.thread-crime { --thread: #c3a2ff }
.thread-ghost { --thread: #7fdcf0 }
.thread-beast { --thread: #9ddb7c }
.thread-gold { --thread: #ffc857 }

.game {
  display: grid;
  grid-template:
    "header header" auto
    "stage aside" minmax(0, 1fr)
    "deck deck" auto / minmax(0, 1fr) 20rem;
  gap: 0.7rem;

  /* In a tall window, this keeps the street wider than it's high. */
  --page-height: clamp(40rem, min(100dvh, (100vw - 23rem) / 1.35 + 23rem), 64rem);
  height: var(--page-height);
  max-width: 100rem;
  margin: auto;
  outline: none;
  padding: 0.6rem 1rem 0.9rem;
  background: var(--night);
  color: var(--paper);
}

.game > header { grid-area: header; display: flex; align-items: center; gap: 0.4rem 1.5rem }
h1 { margin: 0; font-size: 1.55rem; font-style: italic; font-weight: 600; color: var(--brass) }

.stage { grid-area: stage; display: grid; grid-template-rows: minmax(0, 1fr) auto }
.theater { position: relative; overflow: hidden; border-radius: 12px 12px 0 0 }
.theater.tappable { cursor: pointer }
.theater canvas { position: absolute; inset: 0; width: 100%; height: 100% }

.choices { grid-area: deck; display: grid; min-height: 13.1rem; outline: none }

.figures { display: flex; gap: 1.5rem; margin: 0 0 0 auto }
.figures div { display: flex; align-items: baseline; gap: 0.45rem; white-space: nowrap }
.figures dt { margin: 0; font-size: 0.8rem; color: var(--faint) }
.figures dd { margin: 0; font: 700 1.45rem var(--font-heading) }
.figures small { font-size: 0.95rem; font-weight: 400; color: var(--faint) }
.figures .pressing dd { color: #ff9d7a }

/* The billing has a row of its own where it won't fit beside the title. */
@media (max-width: 70rem) {
  .game > header { flex-wrap: wrap; row-gap: 0 }
}

@media (max-width: 52rem) {
  .game {
    grid-template: "header" "stage" "deck" "aside" / minmax(0, 1fr);
    gap: 0.5rem;
    height: auto;
    padding: 0.4rem 0.5rem 1rem;
  }

  .game.over { grid-template-areas: "header" "stage" "aside" "deck" }
  .game > header { column-gap: 0.5rem }
  h1 { flex: 1; font-size: 1.15rem }
  .figures { order: 1; justify-content: space-around; width: 100% }
  .figures dd { font-size: 1.15rem }

  /* This makes the street as wide as phone_street, in scene/framing.stet. */
  .theater { aspect-ratio: 1.42 }
}

/* After the bow the page grows before the names would shrink, and a long story scrolls in its panel. */
@media (width > 52rem) {
  .game.bowed { height: auto; min-height: var(--page-height) }
  .bowed #sidebar { contain: size }

  /* This is the picture's height at 1024 by 768, where the names are as small as they may be.
     scene/night.tests holds every window to it. */
  .bowed .theater { min-height: 339.4px }
}

/* An upright tablet gives the rest of its screen to the picture and the story. */
@media (width > 52rem) and (orientation: portrait) {
  .game.bowed { min-height: min(100dvh, 90rem) }
}

/* Where ten names won't fit across, the windows need a tall picture. The canvas knows that it's tall
   only by its shape, so see scene/framing.stet before changing these sizes. */
@media (width <= 44rem), (52rem < width < 64rem), (width > 52rem) and (orientation: portrait) {
  .bowed .theater { min-height: 37.5rem; aspect-ratio: auto }
}
