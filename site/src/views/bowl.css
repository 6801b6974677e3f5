.bowl { margin: 0; text-align: center }
small { color: var(--dust); font-size: 0.75rem; letter-spacing: 0.12em; text-transform: uppercase }
h2 { font-size: 1.6rem }
.secret { color: var(--ember); font-size: 1.0625rem }

.bowls {
  display: grid;
  grid-template-columns: repeat(3, minmax(0, 1fr));
  gap: 0.375rem 0.125rem;
  min-width: 0;
  margin: 0;
  padding: 0;
  border: 0;
  text-align: center;
}

legend { width: 100%; margin-bottom: 0.375rem; padding: 0; font-weight: 400 }
.bowls p { grid-column: 1 / -1; color: var(--dust); font-size: 0.875rem }

label {
  position: relative;
  display: flex;
  flex-direction: column;
  align-items: stretch;
  gap: 0.125rem;
  padding: 0.25rem 0 0.5rem;
  border-radius: 12px;
  color: var(--dust);
  font-weight: 400;
}

label:hover { background: #ffffff12 }

label:has(:checked) {
  background: #ffffff1c;
  box-shadow: 0 0 0 1.5px var(--chalk);
  color: var(--chalk);
}

label:has(:focus-visible) { outline: 2px solid var(--chalk); outline-offset: 3px }

input {
  position: absolute;
  inset: 0;
  width: 100%;
  height: 100%;
  margin: 0;
  opacity: 0;
  cursor: pointer;
}

label .finish-name { font: italic 1.0625rem/1.2 var(--font-heading); word-spacing: 100vw }
label .secret { font-size: 0.75rem; letter-spacing: -0.03em }
