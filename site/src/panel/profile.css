.graph { display: grid; grid-template-columns: 2.7rem 1fr; gap: 0.2rem 0.3rem; font-size: 0.7rem; line-height: 1; color: #93abb6; white-space: nowrap; }

/* Each height is level with its line, and each distance is under its own. */
.heights { display: flex; flex-direction: column; justify-content: space-between; margin-block: -0.5em; text-align: end; }
.distances { grid-column: 2; display: grid; grid-template-columns: 1fr auto 1fr; }
.distances :last-child { text-align: end; }
.profile { --rule: linear-gradient(#ffffff24, #ffffff24); width: 100%; outline: 1px solid #ffffff24; }
.profile { background: var(--rule) center / 100% 1px no-repeat, var(--rule) center / 1px 100% no-repeat; }
