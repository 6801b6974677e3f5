header { display: flex; align-items: center; justify-content: space-between }
h2 { font-size: 1.25rem }
.pair { display: grid; grid-template-columns: 1fr 1fr; gap: 0.5rem }

.load {
  display: grid;
  grid-template-columns: repeat(6, minmax(0, 1fr));
  gap: 0.25rem;
  margin: 0;
  padding: 0.375rem;
  border-radius: 8px;
  background: #130e0b;
  list-style: none;
}

.load li { height: 3.75rem; margin: 0; border: 1px dashed var(--edge); border-radius: 6px }
.load li:has(button) { border: 0 }

.raw-tile {
  position: relative;
  display: grid;
  place-items: center;
  align-content: center;
  gap: 0;
  width: 100%;
  height: 100%;
  padding: 0;
  border-radius: 6px;
  background: linear-gradient(#e9e2d6 78%, #c9a888 78%);
  color: #3a2d23;
  opacity: 1;
}

.raw-tile b { font-size: 1rem; line-height: 1.1 }
.raw-tile :global(.shares) { margin-bottom: 0.5rem; font-size: 0.625rem }
.raw-tile :global(svg) { position: absolute; top: 2px; right: 2px; width: 0.75rem; opacity: 0.55 }
.raw-tile:hover :global(svg) { opacity: 1 }

.hot .load { animation: roar 1.5s ease-in forwards }
.hot .raw-tile { animation: glow 1.5s ease-in forwards }

@keyframes roar {
  40% { background: #7a1e08 }
  to { background: #ff9a30; box-shadow: 0 0 3rem 0.5rem #ff7a1a99 }
}

@keyframes glow {
  to { box-shadow: inset 0 0 0 4rem #ffe9a8; color: #ffd070 }
}
