.stage {
  grid-area: stage;
  position: relative;
  overflow: hidden;
  border-radius: var(--radius);
}

#stage {
  position: absolute;
  inset: 0;
  width: 100%;
  height: 100%;
}
