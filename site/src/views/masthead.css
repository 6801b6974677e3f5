header { display: flex; align-items: center; gap: 0.25rem; min-height: 3.75rem }
h1 { margin-right: auto; font-size: 1.6rem }
