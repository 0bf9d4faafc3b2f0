.roster { --background: var(--card); padding: 0.75rem 1rem; }
.standing::before { display: inline-block; width: 8px; height: 8px; margin-right: 0.4rem; border-radius: 50%; background: var(--tone); content: ""; }
