@import "stet/look";

@palette { color: #c8452d }

:root {
  --paper: #fbf3e2;
  --tile: #fffcf4;
  --ink: #3a3340;
  --soft-ink: #6b6170;
  --edge: #e4d6b8;
  --radius: 12px;
  --font-sans: ui-rounded, "SF Pro Rounded", Nunito, Quicksand, "Trebuchet MS", system-ui, sans-serif;
  --font-heading: var(--font-sans);
}

body { background: var(--paper); color: var(--ink) }

.studio {
  display: grid;
  grid-template:
    "header header header" auto
    "tools stage kinds" minmax(24rem, 1fr)
    "tools timeline kinds" auto
    / auto minmax(0, 1fr) auto;
  gap: 0.75rem 1rem;
  box-sizing: border-box;
  max-width: 110rem;
  min-height: 100dvh;
  margin: 0 auto;
  padding: 0.75rem 1.25rem 1rem;
  background: var(--paper);
  color: var(--ink);
}

.studio > header {
  grid-area: header;
  display: flex;
  flex-wrap: wrap;
  align-items: center;
  justify-content: space-between;
  gap: 0.25rem 1rem;
}

h1 { margin: 0; font-size: 1.7rem; font-weight: 800; letter-spacing: -0.02em }
hgroup p { margin: 0; color: var(--soft-ink) }

/* The stage */

.stage {
  grid-area: stage;
  position: relative;
  overflow: hidden;
  border: 3px solid var(--ink);
  border-radius: 22px;
}

.stage canvas {
  position: absolute;
  width: 100%;
  height: 100%;
  cursor: crosshair;
  touch-action: none;
  user-select: none;
}

/* The timeline */

.timeline { grid-area: timeline; display: flex; align-items: center; gap: 1rem }
.play { width: 7rem; height: 3.25rem; border-radius: 2rem; font-size: 1.05rem; font-weight: 700 }
.track { flex: 1; display: grid; gap: 0.25rem; min-width: 0 }
.track input { width: 100%; height: 1.75rem; margin: 0; cursor: grab }
.frame { width: 3rem; margin: 0; color: var(--soft-ink); font-size: 0.8rem; text-align: center }
.frame b { display: block; color: var(--ink); font-size: 1.2rem; font-variant-numeric: tabular-nums }

/* Each act is as wide as its share of the slider, which is 10, 4 and 8 seconds. */
.acts { display: grid; grid-template-columns: 10fr 4fr 8fr; gap: 3px; padding: 0 0.4rem }

.acts button {
  padding: 0.35rem 0.25rem;
  border: 2px solid transparent;
  border-radius: 10px;
  font-weight: 700;
  text-align: center;
  white-space: nowrap;
}

.acts .act-walk { background: #d5e6a8 }
.acts .act-shake { background: #ffd98a }
.acts .act-rest { background: #c9e2ee }
.acts button[aria-current="true"] { border-color: var(--ink) }
