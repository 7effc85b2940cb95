#stage {
  grid-area: stage;
  position: relative;
  z-index: 1;
  border-radius: 12px;
  cursor: grab;
  touch-action: none;
  user-select: none;
}

#stage:focus-visible {
  outline: 1px dashed rgb(255 255 255 / 0.25);
}

#stage.holding {
  cursor: crosshair;
}

/* Its size matches grip_radius in scene/pull.stet. The canvas draws its rim, under the captions. */
.grip {
  position: absolute;
  width: 68px;
  height: 68px;
  border-radius: 50%;
  translate: -50% -50%;
  cursor: crosshair;
}

.grip:hover {
  background: rgb(255 255 255 / 0.15);
}

/* The hint. Its size and place are copied into stage.stet, so change them there too. */
.grip span {
  position: absolute;
  bottom: calc(100% + 0.275rem);
  left: 50%;
  padding: 0.2rem 0.65rem;
  border-radius: 1rem;
  background: var(--night);
  font-size: 0.85rem;
  white-space: nowrap;
  translate: -50%;
  pointer-events: none;
}
