aside {
  grid-area: panel;
  display: flex;
  flex-direction: column;
  gap: 1.1rem;
  padding: 1.25rem;
  overflow-y: auto;
  contain: size;
  background: var(--ink);
  color: var(--mist);
  font-variant-numeric: tabular-nums;
}

h1 { margin: 0 0 0.35rem; font: italic 1.65rem/1.15 var(--serif); color: var(--paper); }
h2 { display: flex; justify-content: space-between; align-items: baseline; margin: 0 0 0.5rem; }
h2 { padding-bottom: 0.2rem; border-bottom: 1px solid #ffffff24; font: 1.15rem var(--serif); color: var(--paper); }
p, ol, ul, dl, dd, li { margin: 0; padding: 0; list-style: none; }
small { font: 0.78rem var(--font-sans); font-variant-numeric: tabular-nums; color: #93abb6; }

.key { display: flex; flex-wrap: wrap; gap: 0.25rem 0.7rem; font-size: 0.75rem; }
.key li { display: flex; align-items: center; gap: 0.3rem; }
.key i { width: 0.85rem; height: 0.85rem; border-radius: 3px; }
.hard { background: repeating-linear-gradient(135deg, #b59d72 0 3px, #62543c 3px 4.5px); }
.scar { background: linear-gradient(#b59d72 32%, #fff6e0 0 68%, #b59d72 0); }
.hollow { background: radial-gradient(#1e77a3 35%, #a5a0a4 42%); }

.captures { flex: 1 1 0; display: flex; flex-direction: column; min-height: 9rem; }
.captures ol { overflow-y: auto; scrollbar-width: thin; }
.captures li.new { animation: arrive 4s; }
.captures button { display: flex; align-items: center; justify-content: start; gap: 0.65rem; width: 100%; padding: 0.25rem; line-height: 1.25; text-align: start; outline-offset: -2px; cursor: pointer; }
.captures button:hover { background: #ffffff10; }
.captures [aria-current="true"] { box-shadow: inset 0 0 0 1px var(--paper); border-radius: 4px; }
.to-come button { opacity: 0.5; }
.to-come button:is(:hover, :focus-visible) { opacity: 0.75; }
.words { display: grid; }
.words, .journey :global(.fate) { white-space: pre-wrap; overflow-wrap: anywhere; }
.colors { margin-top: 0.1rem; font-size: 0.78rem; font-style: italic; }
.pin { flex: none; width: 1.5rem; border-radius: 1rem; text-align: center; font: 600 0.75rem/1.5rem var(--font-sans); }
.pin { background: var(--paper); color: var(--ink); }
@media (max-width: 56rem), (max-height: 30rem) { aside { contain: none; } .captures { min-height: 18rem; } }
@keyframes arrive { from { background: #f4ead233; } }

.journey :global(.fate) { min-height: 2lh; margin: 0.35rem 0 0; }

.ledger { display: grid; grid-template-columns: 1fr 1fr; gap: 1.5rem; }
.ledger dl { display: flex; flex-direction: column; gap: 0; }
.ledger dl > div { display: flex; justify-content: space-between; align-items: baseline; }
.ledger dl > div:last-child { margin-top: auto; border-top: 1px solid #ffffff24; color: var(--paper); font-weight: 600; }
