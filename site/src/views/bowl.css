.bowl { margin: 0; text-align: center }
small { color: var(--dust); font-size: 0.75rem; letter-spacing: 0.12em; text-transform: uppercase }
h2 { font-size: 1.6rem }
.secret { color: var(--ember); font-size: 1.0625rem }
