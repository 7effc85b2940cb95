.mat {
  --rule: rgb(255 255 255 / 0.07);
  grid-area: mat;
  position: relative;
  display: grid;
  grid-template-columns: minmax(0, 1fr);
  border-radius: 12px;
  background:
    linear-gradient(var(--rule) 1px, transparent 0) center / 24px 24px,
    linear-gradient(90deg, var(--rule) 1px, transparent 0) center / 24px 24px,
    #17513f;
  box-shadow:
    inset 0 0 0 1px rgb(255 255 255 / 0.12),
    0 6px 20px rgb(0 8 14 / 0.4);
}

#strip {
  display: flex;
  align-items: center;
  justify-content: center;
  gap: 5%;
  height: clamp(9rem, 24dvh, 17rem);
  margin: 0.75rem 1rem;
}

p {
  margin: 0;
}

#strip p {
  color: #b9d9c9;
  font: italic 1.1rem var(--font-heading);
  max-width: 14rem;
}

#strip svg {
  flex: none;
  max-width: 45%;
  height: 75%;
  fill: none;
  stroke: #8fbfa8;
}

button {
  position: absolute;
  right: 0.6rem;
  bottom: 0.7rem;
  background: rgb(255 255 255 / 0.12);
  color: inherit;
}

button:hover {
  background: rgb(255 255 255 / 0.22);
}

/* The message drops to a second line before any of the list is hidden. */
footer {
  display: flex;
  flex-wrap: wrap;
  align-content: center;
  align-items: center;
  gap: 0 1.5rem;
  height: 3.1rem;
  padding: 0 7rem 0 1rem;
  border-radius: 0 0 12px 12px;
  background: rgb(0 20 12 / 0.4);
  font-size: 0.92rem;
  line-height: 1.2;
}

#faces {
  flex: auto;
  display: flex;
  gap: 0.4rem;
  min-width: 0;
}

#more {
  flex: none;
  padding-left: 0.4rem;
  border-left: 1px solid #8fbfa8;
  font-weight: 700;
  white-space: nowrap;
}

/* A long list scrolls, so that the mat keeps its height and the parcel above it stays still. */
ol {
  flex: auto;
  display: flex;
  gap: 0.8rem;
  min-width: 0;
  margin: 0;
  padding: 0;
  list-style: none;
  overflow-x: auto;
  scrollbar-width: thin;
  scrollbar-color: #b9d9c9 transparent;
  white-space: nowrap;
}

li::before {
  content: counter(list-item);
  display: inline-block;
  width: 1.1rem;
  margin-right: 0.3rem;
  border-radius: 50%;
  background: var(--cream);
  color: var(--ink);
  font: 700 0.7rem/1.1rem system-ui, sans-serif;
  text-align: center;
  vertical-align: 0.08em;
}

.postmark {
  margin-left: 0.3rem;
  background: var(--postmark);
  color: #fff;
  vertical-align: 0.08em;
}

#outcome {
  color: var(--gold);
}

@media (width < 44rem), (aspect-ratio < 1), (height < 38rem) {
  #strip {
    height: clamp(6rem, 15dvh, 12rem);
    margin: 0.5rem;
  }

  /* There's room for the list and a message of two lines. */
  footer {
    padding-inline: 0.6rem 3.2rem;
    font-size: 0.8rem;
  }

  #faces {
    width: 100%;
  }

  button span {
    display: none;
  }
}

/* Beside the parcel, the strip takes whatever height the controls leave. */
@media (height < 38rem) and (width >= 34rem) and (aspect-ratio >= 1) {
  .mat {
    grid-template-rows: 1fr auto;
  }

  #strip {
    height: auto;
    min-height: 4rem;
    contain: size;
  }
}
