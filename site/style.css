@import "stet/look";

@palette { color: #c8452d }

:root {
  --paper: #fbf3e2;
  --tile: #fffcf4;
  --ink: #3a3340;
  --soft-ink: #6b6170;
  --edge: #e4d6b8;
  --radius: 12px;
  --font-sans: ui-rounded, "SF Pro Rounded", Nunito, Quicksand, "Trebuchet MS", system-ui, sans-serif;
  --font-heading: var(--font-sans);
}

body { background: var(--paper); color: var(--ink) }

/* It's just as high as the window, and the stage gets what's left. A column at the side that needs
   more runs on below, and so can't push Play out of sight. */

.studio {
  display: grid;
  grid-template:
    "header header header" auto
    "tools stage kinds" minmax(8rem, 1fr)
    "tools timeline kinds" auto
    / auto minmax(0, 1fr) auto;
  gap: 0.75rem 1rem;
  box-sizing: border-box;
  max-width: 110rem;
  height: 100dvh;
  margin: 0 auto;
  padding: 0.75rem 1.25rem 1rem;
  background: var(--paper);
  color: var(--ink);
}

.studio > header {
  grid-area: header;
  display: flex;
  flex-wrap: wrap;
  align-items: center;
  justify-content: space-between;
  gap: 0.25rem 1rem;
}

h1 { margin: 0; font-size: 1.7rem; font-weight: 800; letter-spacing: -0.02em }
hgroup p { margin: 0; color: var(--soft-ink) }
.commands { display: flex; gap: 0.15rem }
.commands button { min-height: 2.75rem; font-weight: 700 }

/* The stage */

.stage {
  grid-area: stage;
  position: relative;
  overflow: hidden;
  border: 3px solid var(--ink);
  border-radius: 22px;
}

.stage canvas {
  position: absolute;
  width: 100%;
  height: 100%;
  cursor: crosshair;
  touch-action: none;
  user-select: none;
}

.stage canvas.erasing { cursor: cell }
.stage canvas.pouring { cursor: pointer }

/* The timeline */

.timeline { grid-area: timeline; display: flex; flex-wrap: wrap; align-items: center; gap: 0.25rem min(1vw, 1rem) }
.play { width: 7rem; height: 3.25rem; border-radius: 2rem; font-size: 1.05rem; font-weight: 700 }
.track { flex: 1; display: grid; gap: 0.25rem }
.track input { width: 100%; height: 1.75rem; margin: 0; cursor: grab }
.frame { width: 3rem; margin: 0 0 0 auto; color: var(--soft-ink); font-size: 0.8rem; text-align: center }
.frame b { display: block; color: var(--ink); font-size: 1.2rem; font-variant-numeric: tabular-nums }

/* Each act is as wide as its share of the slider, which is 10, 4 and 8 seconds. */
.acts { display: grid; grid-template-columns: 10fr 4fr 8fr; gap: 3px; padding: 0 0.4rem }

.acts button {
  padding: 0.35rem 0.25rem;
  border: 2px solid transparent;
  border-radius: 10px;
  font-weight: 700;
  text-align: center;
  white-space: normal;
}

.acts .act-walk { background: #d5e6a8 }
.acts .act-shake { background: #ffd98a }
.acts .act-rest { background: #c9e2ee }
.acts button[aria-current="true"] { border-color: var(--ink) }

/* The crayon box */

.tools { grid-area: tools; display: flex; flex-direction: column; gap: 0.75rem; width: 6rem }
.crayons { flex: 1; display: grid; max-height: 34rem }
.crayon { display: flex; align-items: center; min-height: 1.75rem; padding: 0; background: none }

/* The shadows give the crayon's cut-out shape an outline, which the white one needs. */
.crayon { filter: drop-shadow(0 0 0.6px var(--ink)) drop-shadow(0 2px 0 rgb(58 51 64 / 0.2)) }

.crayon span {
  width: 72%;
  height: 1.6rem;
  border-radius: 5px;
  background-image: linear-gradient(
    var(--toward-point, 90deg),
    transparent 10%, #0004 0 14%, #fff6 0 58%, #0004 0 62%, transparent 0
  );
  clip-path: polygon(0 0, 72% 0, 100% 40%, 100% 60%, 72% 100%, 0 100%);
  transition: width 0.15s, height 0.15s;
}

.crayon:hover span { width: 80% }
.crayon[aria-pressed="true"] span { width: 100%; height: 2rem }

.tips { display: flex; flex-wrap: wrap; justify-content: center; gap: 0.4rem }

.pair { display: flex; gap: inherit }

.tip {
  display: grid;
  place-content: center;
  width: 2.75rem;
  height: 2.75rem;
  padding: 0;
  border: 2px solid var(--edge);
  border-radius: 50%;
  background: var(--tile);
}

.tip svg { width: 1.35rem; height: 1.35rem }
.bucket svg { fill: inherit }
.tip span { aspect-ratio: 1; border-radius: 50%; box-shadow: 0 0 0 1px rgb(58 51 64 / 0.4) }
.tip[aria-pressed="true"] { border: 3px solid var(--ink) }

/* The kinds of mark */

.kinds { grid-area: kinds; display: flex; flex-direction: column; gap: 0.5rem; width: 12.5rem }
.kinds h2 { margin: 0.2rem 0 0 0.2rem; color: var(--soft-ink); font-size: 0.9rem }

.kind {
  flex: 1;
  display: grid;
  grid-template-columns: auto 1fr auto;
  align-content: center;
  align-items: center;
  gap: 0.3rem 0.5rem;
  min-height: min-content;
  max-height: 8.5rem;
  padding: 0.4rem 0.7rem;
  border: 2px solid var(--edge);
  border-radius: 16px;
  background: var(--tile);
  text-align: start;
  white-space: normal;
}

.kind:hover { border-color: var(--ink) }
.kind strong { font-size: 1rem }
.kind small { grid-column: 1 / -1; color: var(--soft-ink); font-size: 0.82rem; line-height: 1.25 }
.count { font-size: 1.1rem; font-weight: 800 }
.count.none { color: var(--soft-ink); font-weight: 400 }

.kind-icon { display: grid; padding: 0.45rem; border-radius: 50%; background: var(--tint) }
.kind-icon svg { width: 1.4rem; height: 1.4rem }
.kind-skin { --tint: #ffe680 }
.kind-dangle { --tint: #ffc9a1 }
.kind-cord { --tint: #bfeab8 }
.kind-cord svg { rotate: 225deg }
.kind-bird { --tint: #bcd9ff }
.kind-scenery { --tint: #f3cdf0 }

/* What the buffalo says. It's over the grass, and a crayon goes straight through it. */

.remark {
  position: absolute;
  inset: auto 0.5rem 0.6rem;
  width: fit-content;
  margin: 0 auto;
  padding: 0.35rem 1rem;
  border-radius: 1.2rem;
  background: var(--tile);
  box-shadow: 0 2px 0 rgb(58 51 64 / 0.25);
  font-size: 1rem;
  text-align: center;
  pointer-events: none;
  user-select: none;
}

/* In a tiny or upright window, everything is in one column and the crayons stand up. */

@media (max-width: 35.49rem), (max-width: 66rem) and (orientation: portrait) {
  .studio {
    grid-template:
      "header" auto
      "stage" minmax(74vw, 1fr)
      "timeline" auto
      "tools" auto
      "kinds" auto
      / minmax(0, 1fr);
    gap: 0.6rem;
    height: auto;
    min-height: 100dvh;
    padding: 0.5rem 0.5rem 0.75rem;
  }

  .tools { flex-flow: row wrap; align-items: end; justify-content: center; gap: 0.5rem 1rem; width: auto }
  .crayons { flex: 1 20rem; grid-auto-flow: column; grid-auto-columns: 1fr }
  .crayon { --toward-point: 0deg; align-items: end; justify-content: center; min-width: 0; height: 3.75rem }

  .crayon span, .crayon:hover span {
    width: 1.5rem;
    height: 72%;
    clip-path: polygon(0 100%, 0 28%, 40% 0, 60% 0, 100% 28%, 100% 100%);
  }

  .crayon[aria-pressed="true"] span { width: 1.8rem; height: 100% }
  .kinds { flex-flow: row wrap; width: auto }
  .kinds h2 { width: 100% }
  .kind { flex: 1 8.5rem; align-content: start }
}

@media (max-width: 40rem) {
  h1 { font-size: 1.35rem }
  hgroup p, .remark, .acts button { font-size: 0.8rem }
  .commands { flex: 1; justify-content: space-between }
  .commands button { padding-inline: 0.4rem }
  .play { width: 5.5rem; padding: 0; font-size: 0.9rem }
  .remark { bottom: 0.3rem; padding: 0.2rem 0.7rem }
}

/* In a low window, such as a phone on its side, the stage gets all the height that there is. */

@media (max-height: 36rem) and (min-width: 35.5rem) and (orientation: landscape) {
  .studio { grid-template-rows: auto minmax(11rem, 1fr) auto; gap: 0.25rem 0.6rem; padding: 0 0.6rem 0.25rem }
  h1 { font-size: 1.2rem }
  hgroup p, .kind small { display: none }
  .crayons { grid-template-columns: 1fr 1fr; column-gap: 0.25rem }
  .kinds { gap: 0.25rem; width: 10rem }
  .remark { bottom: 0.1rem; padding: 0.1rem 0.7rem; font-size: 0.75rem; line-height: 1.2 }
}

/* If there's no room for the kinds at the side either, they're below the bottom of the window. */

@media (min-width: 35.5rem) and (max-width: 40rem) and (orientation: landscape),
  (min-width: 35.5rem) and (max-width: 46rem) and (max-height: 22rem) {
  .studio {
    grid-template:
      "header header" auto
      "tools stage" minmax(8rem, 1fr)
      "tools timeline" auto
      "tools kinds" 0
      / auto minmax(0, 1fr);
  }

  h1 { font-size: 1rem }
  .commands button { padding-inline: 0.3rem; font-size: 0.8rem }
  .kinds { flex-flow: row wrap; align-self: start; width: auto; padding-block: 0.25rem 0.5rem }
  .kinds h2 { width: 100% }
  .kind { flex: 1 8.5rem }
}

@media (prefers-reduced-motion: reduce) {
  .crayon span { transition: none }
}
