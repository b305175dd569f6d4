/* The height is fixed, so that a longer remark doesn't move the slide. */
.teacher {
  display: grid;
  grid-template-columns: clamp(3.75rem, 15vw, 6rem) 1fr;
  align-items: center;
  gap: 0.9rem;
  width: min(100%, 42rem);
  height: 6.5rem;
  margin-inline: auto;
}

.owl { width: 100%; overflow: visible; stroke-linecap: round; stroke-linejoin: round; }
.raised { transform-origin: 29px 14px; transition: rotate 0.2s; }
.pouncing .raised { rotate: -125deg; }

.speech { --bubble: #10231e; position: relative; padding: 0.6rem 1rem; border-radius: 12px; background: var(--bubble); }
.speech strong { font-size: clamp(1rem, 3.6vw, 1.4rem); line-height: 1.3; }
.speech p { margin: 0; font-size: clamp(0.85rem, 3vw, 1.0625rem); line-height: 1.3; opacity: 0.85; }
.pouncing .speech { --bubble: var(--gold); color: var(--ink); }

.speech::before {
  content: "";
  position: absolute;
  inset: calc(50% - 8px) 100% auto auto;
  border: 8px solid transparent;
  border-right-color: var(--bubble);
}

@media (max-height: 30rem) {
  .teacher { grid-template-columns: 3.5rem 1fr; height: 3.5rem; }
  .speech { padding-block: 0.2rem; }
}
