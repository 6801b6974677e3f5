h2 { outline: none }
ol { display: grid; gap: 0.5rem; margin: 0; padding-left: 1.25rem }
li { margin: 0 }
ol b { color: var(--ember); font-weight: 600 }
ul { padding: 0; list-style: none }

.surfaces {
  display: grid;
  grid-template-columns: repeat(4, minmax(0, 1fr));
  gap: 0.5rem;
  margin: 1.25rem 0;
}

.surfaces li {
  display: grid;
  justify-items: center;
  align-content: start;
  gap: 0.125rem;
  text-align: center;
}

.surfaces :global(canvas) { max-width: 4.125rem }
.surfaces b { font: italic 1.0625rem var(--font-heading) }

.kinships {
  display: flex;
  flex-wrap: wrap;
  gap: 0.25rem 1.5rem;
  margin: 0.75rem 0 0;
  color: var(--dust);
}

h3 { margin: 1.25rem 0 0.25rem; color: var(--ember); font-size: 1rem }
