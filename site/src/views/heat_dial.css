.heats {
  display: grid;
  grid-template-columns: repeat(5, 1fr);
  gap: 0.25rem;
  margin: 0;
  padding: 0;
  border: 0;
}

.heats label {
  position: relative;
  display: block;
  text-align: center;
  line-height: 2rem;
  border-bottom: 3px solid var(--glow);
  border-radius: 6px 6px 3px 3px;
  background: #130e0b;
  color: var(--glow);
  font-variant-numeric: tabular-nums;
}

.heats input {
  position: absolute;
  inset: 0;
  width: 100%;
  height: 100%;
  margin: 0;
  opacity: 0;
  cursor: pointer;
}

.heats label:has(:checked) { background: var(--glow); color: #25150a; font-weight: 700 }
.heats label:has(:focus-visible) { outline: 2px solid var(--chalk); outline-offset: 2px }
