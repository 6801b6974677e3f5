ul {
  display: grid;
  grid-template-columns: repeat(auto-fill, minmax(8rem, 1fr));
  gap: 0.5rem;
  margin: 0;
  padding: 0;
  list-style: none;
}

.sets { grid-template-columns: repeat(auto-fill, minmax(14rem, 1fr)) }
h3 { margin: 0.75rem 0 0.25rem; color: var(--dust); font-size: 0.875rem; font-weight: 500 }
li { margin: 0 }
.pictures { display: grid; grid-auto-columns: minmax(0, 1fr); grid-auto-flow: column }

a {
  display: grid;
  padding: 0.5rem;
  border-radius: 10px;
  color: inherit;
  text-align: center;
  text-decoration: none;
}

a:hover { background: #ffffff12 }
b { font: 1.125rem var(--font-heading) }
.unfinished { opacity: 0.35 }
