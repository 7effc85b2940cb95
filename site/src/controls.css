.controls {
  grid-area: controls;
}

.dial {
  display: grid;
  grid-template: "name figure" "slider slider" / 1fr auto;
  align-items: baseline;
}

.dial input {
  grid-area: slider;
  width: 100%;
}

.dial span {
  grid-area: figure;
  font: 700 1.05rem var(--typewriter);
}

.controls > button {
  min-height: 2.75rem;
  font-size: 1.05rem;
}

.extras {
  display: grid;
  grid-template-columns: 3fr 2fr;
  gap: 0.5rem;
}

.receipt {
  display: grid;
  justify-items: center;
  gap: 0.8rem;
  padding-top: 0.5rem;
}

.receipt strong {
  padding: 0.15em 0.45em;
  border: 5px double currentColor;
  border-radius: 8px;
  color: var(--stamp-red);
  font: 700 1.75rem var(--typewriter);
  letter-spacing: 0.06em;
  text-transform: uppercase;
  rotate: -5deg;
}

.receipt p {
  margin: 0;
  font: italic 1.2rem var(--font-heading);
}

@media (prefers-reduced-motion: no-preference) {
  .receipt strong {
    animation: thump 0.25s ease-in;
  }
}

@keyframes thump {
  from {
    scale: 2.2;
    opacity: 0;
  }
}
