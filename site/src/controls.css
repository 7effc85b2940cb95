.controls {
  grid-area: controls;
}

.dial {
  display: grid;
  grid-template: "name figure" "slider slider" / auto 1fr;
  align-items: center;
}

.dial input {
  grid-area: slider;
  width: 100%;
}

/* The figure keeps its width, so that neither button moves from under a finger. */
.stepper {
  grid-area: figure;
  display: grid;
  grid-template-columns: minmax(24px, 2.25rem) 4ch minmax(24px, 2.25rem);
  justify-content: end;
  align-items: center;
  column-gap: 2px;
  font: 700 1.05rem var(--typewriter);
  text-align: center;

  /* Otherwise two quick taps could zoom the page, or select the figure. */
  touch-action: manipulation;
  user-select: none;
}

.stepper button {
  min-width: 0;
  min-height: 0;
  height: 1.75rem;
  padding: 0;
}

.controls > button {
  min-height: 2.75rem;
  font-size: 1.05rem;
}

.extras {
  display: grid;
  grid-template-columns: 1fr 1fr;
  gap: 0.5rem;
}

.extras button {
  padding-inline: 0.3rem;
}

.extras button:first-child {
  grid-column: span 2;
}

.receipt {
  display: grid;
  justify-items: center;
  gap: 0.8rem;
  padding-top: 0.5rem;
}

.receipt strong {
  padding: 0.15em 0.45em;
  border: 5px double currentColor;
  border-radius: 8px;
  color: var(--stamp-red);
  font: 700 1.75rem var(--typewriter);
  letter-spacing: 0.06em;
  text-transform: uppercase;
  rotate: -5deg;
}

.receipt p {
  margin: 0;
  font: italic 1.2rem var(--font-heading);
}

@media (width < 44rem), (aspect-ratio < 1), (height < 38rem) {
  .controls {
    grid-template: 2.9rem auto / repeat(6, minmax(0, 1fr));
    column-gap: 0.5rem;
  }

  .dial {
    grid-column: span 3;
    gap: 0 0.2rem;
    padding-inline: 0.1rem;
  }

  .dial label {
    font-size: 0.7rem;
    letter-spacing: 0;
  }

  /* The buttons reach up into the card's padding, so that the card is no taller with them. */
  .stepper {
    margin-top: -0.35rem;
    font-size: 0.9rem;
  }

  .controls > button {
    grid-column: span 2;
    padding-inline: 0;
    font-size: 0.95rem;
    white-space: normal;
  }

  .extras {
    grid-column: span 4;
    grid-template-columns: 5fr 3fr 3fr;
    gap: 0.3rem;
  }

  /* Each name may take two lines, so that all the buttons share one row. */
  .extras button {
    height: auto;
    padding: 0 0.2rem;
    line-height: 1.1;
    white-space: normal;
  }

  .extras button:first-child {
    grid-column: auto;
  }

  .receipt {
    grid-column: span 6;
    display: flex;
    align-items: center;
    justify-content: space-around;
    padding: 0;
  }

  .receipt strong {
    font-size: 1.1rem;
  }

  .receipt p {
    font-size: 1rem;
  }
}

@media (prefers-reduced-motion: no-preference) {
  .receipt strong {
    animation: thump 0.25s ease-in;
  }
}

@keyframes thump {
  from {
    scale: 2.2;
    opacity: 0;
  }
}
