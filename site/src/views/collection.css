ul {
  display: grid;
  grid-template-columns: repeat(auto-fill, minmax(8rem, 1fr));
  gap: 0.5rem;
  margin: 0;
  padding: 0;
  list-style: none;
}

li { margin: 0 }

a {
  display: grid;
  padding: 0.5rem;
  border-radius: 10px;
  color: inherit;
  text-align: center;
  text-decoration: none;
}

a:hover { background: #ffffff12 }
b { font: 1.125rem var(--font-heading) }
.unfinished { opacity: 0.35 }
