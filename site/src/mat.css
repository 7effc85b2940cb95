.mat {
  grid-area: mat;
}
