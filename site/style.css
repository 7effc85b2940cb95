@import "stet/look";

@palette { color: #c52b32; gray: warm }

:root {
  --night: #0f2a34;
  --cream: #fbf3e0;
  --ink: #2b2118;
  --faded-ink: #6b5a47;
  --stamp-red: #c52b32;
  --gold: #ffd66b;
  --postmark: #4a1d96;
  --typewriter: "Courier New", "Liberation Mono", monospace;
  --font-heading: Georgia, "Liberation Serif", serif;
  --airmail: repeating-linear-gradient(
    -45deg,
    #d0383e 0 14px,
    var(--cream) 14px 24px,
    #2f5ea8 24px 38px,
    var(--cream) 38px 48px
  );
}

body {
  background: var(--night);
}

h2 {
  font-family: var(--font-heading);
}

main {
  display: grid;
  grid-template-rows: auto 1fr;
  min-height: 100dvh;
  background: radial-gradient(ellipse at 50% 36%, #245261, var(--night) 70%);
  color: var(--cream);
}

.masthead {
  display: flex;
  align-items: center;
  gap: 0.5rem;
  padding: 0.9rem 1.5rem 0.3rem;
  background: var(--airmail) top / 100% 6px no-repeat;
}

.masthead h1 {
  margin: 0 auto 0 0;
  font-size: clamp(1.05rem, 3.6vw, 1.6rem);
  font-style: italic;
  font-weight: 400;
}

.masthead label {
  flex: none;
  align-items: center;
  margin-right: 0.5rem;
  color: inherit;
  cursor: pointer;
}

.masthead button {
  border-color: rgb(255 255 255 / 0.25);
  background: none;
  color: inherit;
}

.masthead button:hover {
  background: rgb(255 255 255 / 0.12);
}

.controls button:not(.primary),
dialog header button {
  background: #ecdfc1;
}

.controls button:not(.primary):hover,
dialog header button:hover {
  background: #e2d1aa;
}

dialog {
  background: var(--cream);
  color: var(--ink);
}

.toast {
  color: var(--ink);
}

dialog header {
  display: flex;
  align-items: start;
  justify-content: space-between;
  gap: 1rem;
}

dialog header h2 {
  margin: 0;
  font-size: 1.5rem;
}

dialog header p {
  margin: 0.2rem 0 0;
}

/* One canvas covers the whole table. Everything else there is laid out under it or over it. */
.table {
  --card-width: clamp(14.5rem, 21vw, 17rem);
  position: relative;
  display: grid;
  grid-template:
    "label stage controls" minmax(19rem, 1fr)
    "mat mat mat" auto
    / var(--card-width) minmax(0, 1fr) var(--card-width);
  gap: 0.75rem;
  box-sizing: border-box;
  width: 100%;
  max-width: 96rem;
  margin-inline: auto;
  padding: 0 1.5rem 1.25rem;
}

#picture {
  position: absolute;
  inset: 0;
  width: 100%;
  height: 100%;
  pointer-events: none;
}

/* The two cards beside the parcel. */
.label,
.controls {
  z-index: 1;
  align-self: center;
  display: grid;
  gap: 0.7rem;
  padding: 1.1rem 1.2rem;
  border-radius: 6px;
  background: var(--cream);
  color: var(--ink);
  box-shadow: 0 10px 28px rgb(0 8 14 / 0.4);
}

.eyebrow,
.score dt,
.kind,
.dial label {
  font: 700 0.78rem var(--typewriter);
  letter-spacing: 0.08em;
  text-transform: uppercase;
  color: var(--faded-ink);
}

/* A postmark's number. It's square and in its own ink, unlike the numbers of the strip. */
.postmark {
  display: inline-block;
  box-sizing: border-box;
  width: 1.25rem;
  border: 1px solid;
  border-radius: 3px;
  font: 700 0.7rem/0.8rem var(--typewriter);
  text-align: center;
}

@media (width < 44rem), (aspect-ratio < 1), (height < 38rem) {
  .masthead {
    padding-inline: 0.75rem;
  }

  .table {
    grid-template:
      "label" auto
      "stage" minmax(var(--least-stage, 15.5rem), 1fr)
      "mat" auto
      "controls" auto
      / minmax(0, 1fr);
    gap: 0.5rem;
    padding: 0.25rem 0.75rem 0.75rem;
  }

  /* The stage makes room for the route, so that the page is no taller with it. */
  .table:has(#route) {
    --least-stage: 14.25rem;
  }

  .controls {
    gap: 0.4rem 1rem;
    padding: 0.6rem 0.8rem;
  }
}

/* On an upright phone, the title and the switch's name wrap, within the buttons' height. */
@media (width < 34rem) {
  .masthead {
    gap: 0;
  }

  .masthead h1 {
    max-width: 6.3em;
    font-size: clamp(0.8rem, 4.2vw, 1rem);
    line-height: 1;
  }

  .masthead label {
    gap: 0.35rem;
    margin-inline: 0.25rem;
    font-size: 0.75rem;
    line-height: 1.1;
  }

  .masthead label span {
    width: min-content;
  }
}

/* A short, wide window, such as a phone on its side, has the same parts in two columns. */
@media (height < 38rem) and (width >= 34rem) and (aspect-ratio >= 1) {
  .masthead {
    padding-block: 0.45rem 0;
  }

  .masthead h1 {
    font-size: 1.15rem;
  }

  .table {
    grid-template:
      "label mat" auto
      "stage mat" 1fr
      "stage controls" auto
      / minmax(0, 3fr) minmax(0, 4fr);
    gap: 0.4rem 0.6rem;
    padding-block: 0.1rem 0.4rem;
  }
}

/* The look keeps a high-contrast theme off a button that's pressed or current, which would leave
   this page's own colors on the theme's ground. An icon or a border shows the state. */
@media (forced-colors: active) {
  button {
    forced-color-adjust: auto;
  }
}
