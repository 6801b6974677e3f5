.rack { display: grid; gap: 0.375rem }
.shelf { padding: 0 0.5rem 0.125rem; border-bottom: 4px solid #5a4230; border-radius: 0 0 3px 3px }
.unused { border-color: #3a2d23 }

.unused li {
  justify-self: center;
  width: min(92%, 3.75rem);
  aspect-ratio: 11 / 14;
  margin: 2px 0 1rem;
  border-radius: 6px;
  background: #ffffff07;
}

h3 {
  display: flex;
  justify-content: space-between;
  color: var(--dust);
  font: 500 0.75rem/1.5 var(--font-sans);
  letter-spacing: 0;
}

h3 span { color: var(--glow) }

ol {
  display: grid;
  grid-template-columns: repeat(6, minmax(0, 1fr));
  gap: 0.25rem;
  margin: 0;
  padding: 0;
  list-style: none;
}

li { margin: 0 }

.fired-tile {
  position: relative;
  display: grid;
  justify-items: center;
  gap: 0;
  width: 100%;
  padding: 2px 0 0;
  border-radius: 6px;
  color: var(--dust);
}

.fired-tile:hover { background: #ffffff12 }

.fired-tile[aria-pressed="true"] {
  background: #ffffff1c;
  box-shadow: 0 0 0 1.5px var(--chalk);
  color: var(--chalk);
}

.stamp { position: absolute; bottom: 1.2rem; display: flex }
.fired-tile :global(canvas) { max-width: min(92%, 3.75rem); animation: cool 2.2s ease-out }

@keyframes cool {
  from {
    filter: sepia(1) saturate(5) brightness(1.7) hue-rotate(-12deg) drop-shadow(0 0 10px #ff8a2a);
  }

  to { filter: sepia(0) saturate(1) brightness(1) hue-rotate(0deg) drop-shadow(0 0 0 transparent) }
}
