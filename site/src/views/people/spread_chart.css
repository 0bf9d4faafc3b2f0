.bar { position: relative; flex: 1; align-self: end; min-height: 2px; margin-right: 1px; border-radius: 2px 2px 0 0; background: var(--tone); }
.bar:focus-visible { z-index: 1; outline: 2px solid var(--primary); }
