/* They end as far down as the zoom buttons do, which is all the room that viewport.stet leaves. */
.plan-buttons { position: absolute; inset: 12px 8px auto; display: flex; gap: 4px; pointer-events: none; container-type: inline-size; }
button { height: 32px; min-height: 0; min-width: 0; padding: 0 8px; background: var(--paper); pointer-events: auto; }

/* The look fades a disabled button, which would let the map show through its label. */
button:disabled { opacity: 1; color: #666158; background: #e6e1d5; }

@container (max-width: 700px) {
  span { display: none; }
}
