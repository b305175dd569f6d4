.plate {
  position: relative;
  display: block;
  width: var(--width);
  margin: 0;
  padding: calc(var(--width) * 0.07) calc(var(--width) * 0.07) calc(var(--width) * 0.06);
  overflow: hidden;
  border-radius: 6px;
  background: var(--plate);
  color: var(--ink);
  box-shadow: var(--lift);
  text-align: center;
  font-size: clamp(0.85rem, var(--width) * 0.052, 1.5rem);
}

.plate::after {
  content: "";
  position: absolute;
  inset: calc(var(--width) * 0.025);
  border: 3px double var(--rule);
  pointer-events: none;
}

.study { --width: min(94cqw, 88cqh, 32rem); animation: deal 0.25s ease-out; }

.timer {
  position: absolute;
  inset: auto auto 0 0;
  height: 4px;
  background: var(--gold);
  transition: width 0.1s linear;
}

.pair { --width: min(47cqw, 88cqh, 32rem); display: flex; gap: max(3cqw, 1rem); animation: pounce 0.22s ease-out; }

.choice { cursor: pointer; opacity: 1; transition: translate 0.15s, box-shadow 0.15s, opacity 0.3s; }
.choice:focus-visible { outline: 3px solid var(--gold); outline-offset: 3px; }
.choice[aria-disabled="true"] { cursor: default; }
.label { display: flex; justify-content: center; align-items: center; gap: 0.4em; height: 1.5em; }

.original { box-shadow: 0 0 0 6px #62c07a, var(--lift); color: var(--right); }
.cousin { opacity: 0.55; }
.cousin.picked { opacity: 1; box-shadow: 0 0 0 6px #ea6a52, var(--lift); color: var(--wrong); animation: shake 0.3s; }

@container (aspect-ratio < 0.85) {
  .pair { --width: min(94cqw, 43cqh, 32rem); flex-direction: column; }
}

@media (hover: hover) {
  .choice:not([aria-disabled="true"]):hover { translate: 0 -4px; box-shadow: 0 0 0 3px var(--gold), var(--lift); }
}

@keyframes deal { from { opacity: 0; translate: 3rem 0; rotate: 2deg; } }
@keyframes pounce { from { opacity: 0; scale: 0.85; } }
@keyframes shake { 25% { translate: -7px 0; } 75% { translate: 7px 0; } }
