@import "stet/look";

@palette { color: #ff8a6b; gray: cool }

:root {
  --radius: 10px;
  --helm-height: 0rem;
  --coral: #ffa184;
  --glow: #6ff5ea;
  --mist: #a6bad0;
  --line: rgb(160 200 240 / 0.2);
  --wash: rgb(160 200 240 / 0.09);
}

html, body, main { background: #040610 }

/* The canvas fills the window, and the camera frames swarms in #porthole, which nothing covers. */

main { display: grid; grid-template: 100dvh / 21rem minmax(0, 1fr) }
.sidebar, .scene { display: flex; flex-direction: column }
.sidebar { z-index: 1; border-right: 1px solid var(--wash); background: rgb(4 9 22 / 0.96) }
.sidebar > * { position: relative; padding: 1.25rem }

#sea { position: absolute; inset: 0; width: 100%; height: 100dvh; cursor: grab; touch-action: none }
#sea:active { cursor: grabbing }
#sea:focus-visible { outline-offset: -2px }
#porthole { position: relative; flex: 1; min-height: 10rem; pointer-events: none }
#porthole button { pointer-events: auto }
.helm { position: absolute; inset: 0 }
.zoom-buttons { position: absolute; right: 0.5rem; bottom: 0.5rem; display: flex; gap: 0.25rem }
.zoom-buttons button { width: 2rem; min-width: 0; height: 2rem; min-height: 0 }

.hint {
  width: 11.5rem;
  margin: 0.75rem;
  padding: 0.4rem 0.7rem;
  border-radius: var(--radius);
  background: rgb(4 9 22 / 0.7);
  color: var(--mist);
  font-size: 0.8rem;
}

.sidebar header { padding-bottom: 0 }
.sidebar header p { margin: 0.25rem 0 0; color: var(--mist) }
h1, .story h2 { font-family: "Iowan Old Style", "Palatino Linotype", Palatino, "Liberation Serif", serif }
h1 { margin: 0; font-size: 1.65rem; font-weight: 500 }
h1 em { color: var(--coral) }

button.icon:not(.ghost), .dive button, input { border-color: var(--line); background: #0c172b }
button.primary { background: var(--coral); color: #2b0e08 }

/* Each form is a row of fields, with a message below. */

form { display: flex; flex-flow: row wrap; gap: 0.2rem 0.4rem; align-items: end }
form label { flex: 1; gap: 0.25rem; min-width: 0; font-size: 0.85rem }
form input { min-width: 0; font-size: 1rem }
form input, form button { align-self: end; min-width: 2.4rem; height: 2.4rem }
.message { flex: 100%; min-height: 1lh }
.message:not(.danger) { color: var(--mist) }

.dive { padding-block: 0.75rem 0.4rem; border-top: 1px solid var(--wash) }

/* The tour's stops, as beads on a line. */

.planner { flex: 1; display: grid; gap: 0.25rem; align-content: start; overflow-y: auto }

.stops { --remove-width: 1.75rem; margin: 0 -0.5rem; padding: 0; list-style: none; outline: none }
@media (pointer: coarse) { .stops { --remove-width: 2.25rem } }

.stops li {
  display: flex;
  align-items: center;
  margin: 0;
  border-radius: var(--radius);
  background: linear-gradient(var(--line), var(--line)) 1rem 0 / 1px 100% no-repeat;
}

.stops li:first-child { background-position-y: 100%; background-size: 1px 50% }
.stops li:last-child { background-size: 1px 50% }
.stops li:hover, .stops li:has([aria-current]) { background-color: var(--wash) }

.stop {
  position: relative;
  display: block;
  flex: 1;
  padding: 0.6rem 0 0.6rem 2rem;
  background: none;
  text-align: start;
  overflow-wrap: anywhere;
}

.stop::before {
  content: "";
  position: absolute;
  top: calc(50% - 5px);
  left: calc(1rem - 5px);
  box-sizing: border-box;
  width: 11px;
  height: 11px;
  border: 1px solid var(--mist);
  border-radius: 50%;
  background: var(--mist);
}

.stop b { white-space: nowrap }
.stop span { color: var(--mist) }
.inserted b { color: var(--mist); font-weight: 400 }
.inserted span { font-style: italic }
.inserted .stop::before { background: #060b19 }
.stop[aria-current] b { color: var(--coral) }
.stop[aria-current]::before { border: 0; background: var(--coral); box-shadow: 0 0 12px var(--coral) }

.stops .icon { flex: none; width: var(--remove-width); margin-inline: 0.15rem; color: var(--mist) }

.compare {
  flex: none;
  margin-left: 0.25rem;
  padding-inline: 0.4rem;
  border: 1px solid var(--line);
  background: #0c172b;
  color: var(--mist);
  font-size: 0.75rem;
}

.compare:last-child { margin-right: calc(var(--remove-width) + 0.3rem) }
.compare:hover { color: white }
.compare[aria-pressed="true"] { border-color: var(--glow); background: var(--glow); color: #032b2b }
.yardstick .stop::before { outline: 2px solid var(--glow); outline-offset: 2px }
.yardstick small { display: block; color: var(--glow) }

/* The offer stays in view, however long the list is. */
.undo:has(button) {
  position: sticky;
  bottom: 0;
  display: flex;
  gap: 0.5rem;
  align-items: center;
  justify-content: space-between;
  margin: 0.25rem -0.5rem;
  padding: 0.3rem 0.3rem 0.3rem 0.75rem;
  border: 1px solid var(--line);
  border-radius: var(--radius);
  background: #0c172b;
}

.ideas { outline: none }
.ideas h2 { margin: 0.5rem 0 0.4rem; font-size: 0.85rem; font-weight: 500 }
.ideas button { display: block; width: 100%; padding: 0.2rem 0; color: var(--mist); font-size: 0.85rem; text-align: start }
.ideas button::before { content: "+" / ""; margin: 0 0.75rem 0 0.25rem; color: var(--coral) }
.ideas button:hover { color: white }

/* The caption. */

.caption {
  position: relative;
  display: flex;
  gap: 1rem 2rem;
  justify-content: space-between;
  min-height: 11.5rem;
  padding: 1rem 2rem 1.25rem;
  background: linear-gradient(transparent, rgb(4 6 16 / 0.92) 1.75rem);
}

.story { flex: 1; container-type: inline-size; overflow-wrap: anywhere }
.story h2 { margin: 0; color: var(--mist); font-size: 1.4rem; font-weight: 400; line-height: 1.1 }
.story p { margin: 0.2rem 0 0 }
.story > div { transition: opacity 0.4s }
.story > .waiting { opacity: 0.4 }

/* The longest number is about eleven ems wide, and has to fit on one line. */
.figure {
  color: #fff3ea;
  white-space: nowrap;
  font-size: min(clamp(1.7rem, 3.5vw, 3rem), 100cqi / 11);
  font-variant-numeric: lining-nums tabular-nums;
}

.spoken { font-size: 1.1rem }
.spoken::first-letter { text-transform: uppercase }
.spoken b { color: var(--coral); font-weight: inherit }
.facts { color: var(--mist) }
.unbroken { white-space: nowrap }

.blue {
  display: inline-block;
  margin-block: -1px;
  padding: 0.1rem 0.5rem;
  border: 1px solid var(--glow);
  border-radius: 1rem;
  background: rgb(111 245 234 / 0.12);
  color: var(--glow);
}

.blue:hover { background: rgb(111 245 234 / 0.28) }
.blue svg { display: inline; margin-right: 0.3em; vertical-align: -0.15em }

.terms { display: flex; flex-wrap: wrap; margin: 0.3rem 0 0; padding: 0; list-style: none }
.terms li { margin: 0; color: var(--mist); font-size: 0.8rem }
.terms li + li::before { content: "+"; margin: 0 0.6em; color: var(--coral) }

.story .measure { margin-top: 0.3rem; color: var(--mist); font-size: 0.8rem }
.measure span { white-space: nowrap }
.measure b { margin: 0 0.3em; color: var(--coral); font-weight: inherit }

.tour-buttons { display: flex; flex: none; gap: 0.5rem; align-self: center }
.tour-buttons button { min-width: 2.75rem; height: 2.75rem; border-radius: 2rem }
.tour-buttons .primary { min-width: 9.5rem }

/* Unless the window is wide, a swarm reaches the porthole's corners, so the helm goes below it. The
   sidebar takes a third of the narrowest windows that have one, so those have to be wider still. On a
   phone that's held sideways, the caption takes half. */

@media (aspect-ratio < 3 / 2),
  (60rem <= width < 66rem) and (aspect-ratio < 2),
  (40rem <= width < 60rem) and (height < 30rem) {
  :root { --helm-height: 3rem }
  #porthole { margin-bottom: var(--helm-height) }
  .helm { top: 100%; height: var(--helm-height) }
  .hint { margin-block: 0.25rem; padding-block: 0.1rem }
}

/* On a phone the sea comes first, and the rest is scrolled to. */

@media (width < 60rem) {
  main { display: flex; flex-direction: column }
  .sidebar { display: contents }

  .sidebar header {
    z-index: 1;
    order: -4;
    padding-block: 0.75rem;
    background: linear-gradient(rgb(4 9 22 / 0.8) 70%, transparent);
  }

  .scene { order: -3 }
  .planner { display: contents }
  .planner > * { position: relative; padding-inline: 1.25rem }
  .planner > form { order: -2; padding-top: 0.5rem; border-top: 1px solid var(--wash) }
  .dive { order: -1; padding-block: 0.25rem; border-top: 0 }
  .ideas { padding-block: 0.25rem 1.25rem }

  #sea {
    height: calc(50svh + 7rem + var(--helm-height));
    mask-image: linear-gradient(to top, transparent, black 2rem);
  }

  #porthole { flex: none; height: 50svh }

  .caption {
    flex-direction: column-reverse;
    justify-content: start;
    min-height: 0;
    padding: 0.5rem 1.25rem;
  }
}

/* Held sideways, a phone has no room under the sea, so the title and the caption go beside it. */

@media (40rem <= width < 60rem) and (height < 30rem) {
  main { display: grid; grid-template: auto 1fr / minmax(0, 1fr) clamp(20rem, 100svh - 2rem, 45%) }
  .scene { display: contents }
  .planner > *, .dive { grid-column: 1 / -1 }

  .sidebar header, .caption { grid-column: 1; background: rgb(4 9 22 / 0.96) }
  .sidebar header { grid-row: 1; padding-block: 0.5rem 0 }
  .sidebar header p { margin: 0 }
  .caption { grid-row: 2; flex-direction: column; justify-content: space-between; gap: 0.5rem }

  #sea { height: 100svh }
  #porthole { grid-area: 1 / 2 / 3; height: calc(100svh - var(--helm-height)) }
}
