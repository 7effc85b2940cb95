.label {
  grid-area: label;
  padding-top: 1.5rem;
  background: var(--airmail) top / 100% 8px no-repeat var(--cream);
  rotate: -1.2deg;
}

h2 {
  margin: -0.5rem 0 0;
  font-size: 1.55rem;
  line-height: 1.15;
}

p {
  margin: 0;
}

.note {
  line-height: 1.45;
}

.score {
  display: flex;
  margin: 0;
  padding-top: 0.7rem;
  border-top: 2px dashed #d6c6a5;
}

.score div {
  flex: 1;
}

.score dd {
  margin: 0;
  font: 700 1.7rem/1.1 var(--typewriter);
}
