.help {
  width: min(44rem, 94vw);
  max-width: none;
}

.things {
  display: grid;
  grid-template-columns: auto 1fr;
  align-items: baseline;
  gap: 0.35rem 1rem;
}

.things dt {
  color: var(--stamp-red);
  font-weight: 700;
}

.things dd {
  margin: 0;
}

.keys {
  display: block;
  columns: 11rem;
  column-gap: 2rem;
  padding-top: 0.8rem;
  border-top: 2px dashed #d6c6a5;
  font-size: 0.85rem;
}

@media (hover: none) {
  .keys {
    display: none;
  }
}
