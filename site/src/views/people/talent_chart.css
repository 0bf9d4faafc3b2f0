label { display: flex; align-items: center; gap: 0.4rem; margin-left: auto; color: var(--foreground); font-size: 0.85rem; }
.stars { top: calc(100% + 0.4rem); translate: -50% 0; }

.point {
  position: absolute;
  width: 9px;
  height: 9px;
  border: 1.5px solid var(--tone);
  border-radius: 50%;
  background: color-mix(in oklab, var(--tone) 75%, transparent);
  translate: -50% 50%;
}
.point.gone { background: none; }

@media (prefers-reduced-motion: no-preference) {
  .point { transition: left 0.7s ease-in-out; }
}
