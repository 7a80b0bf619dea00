@import "stet/look";

@palette { color: #8f76e0 }

:root {
  color-scheme: dark;
  --radius: 14px;
  --font-heading: "Iowan Old Style", "Palatino Linotype", Palatino, Georgia, "Liberation Serif", serif;
  --night: #140f28;
  --panel: #211a3d;
  --panel-edge: #3d3163;
  --cream: #fff3dc;
  --ink: #35200f;
  --dim: #bdb2d9;
  --gold: #f7b548;
  --lanterns-height: 72px;
}

html, body, main { background: var(--night); color: var(--cream) }

/* Everything that belongs to a line takes its colors from these. */
.red { --line: #ff7059; --line-shade: #b5332b }
.jade { --line: #74e6c0; --line-shade: #218a72 }

main {
  display: grid;
  grid-template: "square title" auto "square side" 1fr / minmax(0, calc(100dvh - 92px)) min(25rem, 50vw);
  gap: 0.75rem 2.5vw;
  justify-content: center;
  max-width: none;
  overflow-x: clip;
  padding: var(--lanterns-height) 1.5rem 20px;
}

main > header { grid-area: title }
main > .stage { grid-area: square; position: sticky; top: 1rem; align-self: start }

main > .side {
  grid-area: side;
  container-type: inline-size;
  display: flex;
  flex-direction: column;
  gap: 0.7rem;
  min-width: 0;
}

h1 { margin: 0; font: 700 1.7rem/1.15 var(--font-heading) }
h1 + p { margin: 0.15rem 0 0; color: var(--dim); font-size: 0.9rem }
h1 em { color: var(--gold) }

/* A cart leans out of the square as it goes over another. */

.square {
  display: block;
  width: 100%;
  overflow: visible;
  user-select: none;
  touch-action: manipulation;
}

.tools { display: flex; flex-wrap: wrap; gap: 0.5rem }

.tools button {
  flex: 1;
  min-height: 2.6rem;
  border: 1px solid var(--panel-edge);
  background: var(--panel);
  color: var(--cream);
}

.tools button:hover:enabled, .tools button[aria-pressed="true"] {
  border-color: var(--gold);
  background: #33285a;
}

.tools button.primary, .tools button.primary:hover:enabled {
  border-color: var(--gold);
  background: var(--gold);
  color: var(--ink);
}

.notice {
  margin: 0;
  padding: 0.5rem 0.8rem;
  border-radius: 8px;
  background: #5a2230;
  line-height: 1.35;
}

/* A page that got shorter would scroll, and shift a look back's Back and Forward. */
.is_looking_back .hint { min-height: 10rem }

@media (prefers-reduced-motion: reduce) {
  main * { animation: none !important }
}

/* Small screens

   Every rule that depends on how much room there is comes below, and test/fit.mjs checks that the
   page fits. The views' own sheets are loaded after this one, so a rule for one of their parts
   begins with .side, which lets it win. */

/* On a phone, upright or on its side, a look back pins Back and Forward to the top of the screen.
   They start there, so that they don't shift as the rest scrolls under them. This condition is the
   next two together, since CSS can't give one a name. */
@media (width < 640px), (width < 1100px) and (orientation: portrait), (height < 500px) {
  :root:has(.is_looking_back) { --pinned: 0px; scroll-padding-top: calc(var(--pinned) + 4rem) }
  main.is_looking_back { padding-top: 0 }
  .is_looking_back .lanterns { height: 0 }
  .is_looking_back > header { position: absolute; clip-path: inset(50%) }
  .is_looking_back .stepper, .is_looking_back .look-back { order: -1 }

  .is_looking_back .stepper {
    position: sticky;
    top: var(--pinned);
    z-index: 1;
    margin: 0 -0.4rem -0.7rem;
    padding: 0.4rem;
    background: var(--night);
  }
}

/* An upright phone or tablet has one column, and a look back pins the square above its buttons. */
@media (width < 640px), (width < 1100px) and (orientation: portrait) {
  :root { --lanterns-height: 48px }

  main {
    grid-template: "title" "square" "side" / minmax(0, min(40rem, max(62dvh, 22rem)));
    gap: 0.6rem;
    padding-inline: 0.6rem;
  }

  main > .stage { position: static }
  main > header { text-align: center }
  h1 { font-size: 1.35rem }

  :root:has(.is_looking_back) { --pinned: min(44svh, 100vw - 1.2rem) }
  main.is_looking_back { display: block; max-width: 40rem; margin-inline: auto }

  .is_looking_back > .stage {
    position: sticky;
    top: 0;
    z-index: 1;
    height: var(--pinned);
    margin-inline: -0.4rem;
    padding-top: 0.4rem;
    background: var(--night);
  }

  .is_looking_back .square { height: 100% }
}

/* A phone on its side keeps two columns. */
@media (height < 500px) {
  main.is_looking_back { row-gap: 0 }
}

/* The move buttons have to fit in beside the square or under it. */
@media (width < 640px), (height < 780px) {
  .side .move { row-gap: 0; min-height: 3.6rem }
  .side .move small { display: none }
}

/* The rest go by the side column's width in rem, which shrinks as the browser's font grows. The
   ticket's figures are the first to run short of room. */
@container (width < 21rem) {
  .side .ticket dl, .side .ticket dl > div { gap: 0.2rem }
}

/* With the usual font, 18.75rem is 300 px, which is just less than the column has on a phone 320 px
   wide. So that phone keeps its parts side by side, and with less room they all stack or wrap. */
@container (width < 18.75rem) {
  .side .ticket header { flex-wrap: wrap; gap: 0 1rem }
  .side .ticket dl { flex-direction: column; gap: 0 }
  .side .ticket dl > div { justify-content: space-between }

  .side .moves { gap: 0.5rem }
  .side .move { column-gap: 0.3rem; padding-inline: 0.3rem }
  .side .move svg { width: 1.4rem; height: 1.4rem }
  .side .move b { font-size: 1.25rem }

  .side .verdict header { flex-wrap: wrap }

  .side .stepper { gap: 0.5rem }
  .side .stepper button, .side .ways button { padding-inline: 0.3rem }
  .side .stepper button { font-size: 1.05rem }
  .side .look-back .tools { flex-wrap: wrap }

  .side .number-box .tools { flex-wrap: wrap }
  .side .number-box label { width: 100% }

  .side .hint { grid-template-columns: minmax(0, 1fr) }
  .side .board > ol { grid-template-columns: repeat(4, minmax(0, 1fr)) }

  .side .help { padding-inline: 0.8rem }
  .side .keys { grid-template-columns: 1fr }
}
