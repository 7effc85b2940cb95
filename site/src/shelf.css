.shelf {
  width: min(40rem, 94vw);
  max-width: none;
}

ul {
  display: grid;
  grid-template-columns: repeat(3, minmax(0, 1fr));
  gap: 0.5rem;
  margin: 0;
  padding: 0;
  list-style: none;
}

.choice {
  display: grid;
  justify-items: center;
  align-content: start;
  gap: 0.1rem;
  width: 100%;
  height: 100%;
  padding: 0.5rem 0.25rem 0.6rem;
  border-radius: 8px;
  background: #1a4250;
  color: var(--cream);
  text-align: center;
}

.choice:hover {
  background: #25586a;
}

.choice[aria-current="true"] {
  box-shadow: inset 0 0 0 3px var(--gold);
}

/* A high-contrast theme has no shadows. */
@media (forced-colors: active) {
  .choice[aria-current="true"] {
    border: 4px solid Highlight;
  }
}

canvas {
  width: min(7rem, 22vw, 14dvh);
  height: auto;
}

strong {
  font: 700 clamp(0.8rem, 3vw, 1rem) var(--font-heading);
}

small {
  color: #b7ccd3;
}

small.done {
  color: var(--gold);
}
