.sprite {
  display: block;
  flex: none;
  border-radius: 4px;
  background: var(--backdrop);
}

.backdrop { fill: var(--backdrop) }
