/* A browser may otherwise break the line between "−" and "$". */
.signed { white-space: nowrap }

.stripes { position: absolute; inset: 0; display: flex; flex-direction: column; background: var(--plain) }
.stripe { flex: 1; background: var(--paint) }

.stripe.replaced {
  order: -1;
  flex: 0 0 0.3125rem;
  background: repeating-linear-gradient(135deg, var(--paint) 0 2px, var(--card) 2px 5px);
}
