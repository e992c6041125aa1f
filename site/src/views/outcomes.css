.balance { display: flex; align-items: center; gap: 0.75rem }
.share { width: 3.25rem; color: var(--muted-foreground); text-align: end }

.axis {
  position: relative;
  flex: 1;
  min-width: 8rem;
  height: 1.25rem;
  background: linear-gradient(var(--input) 0 0) center / 1px 100% no-repeat;
  pointer-events: none;
}

.bar { position: absolute; inset-block: 0.25rem; background: currentColor; transition: width 0.2s }
.bar.gain { left: 50%; border-radius: 0 3px 3px 0 }
.bar.loss { right: 50%; border-radius: 3px 0 0 3px }
