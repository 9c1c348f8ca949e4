.sprite {
  display: block;
  flex: none;
  border-radius: 4px;
  background: var(--backdrop);
}

.backdrop { fill: var(--backdrop) }

/* A click is lost if the element that was pressed is redrawn away before the release. */
.pixels { pointer-events: none }
