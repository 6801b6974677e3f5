/* Each bucket has a row, so that its slider is long enough for a finger. */
.mixer { display: grid; grid-template-columns: minmax(0, 1fr); gap: 0.875rem; padding: 0 1% }

.measure {
  display: grid;
  grid-template-columns: 1.25rem 1fr auto 3rem auto;
  column-gap: 0.25rem;
  align-items: center;
}

b { color: var(--bucket); font: 600 1.25rem var(--font-heading) }

.share {
  min-width: 2.5rem;
  font-size: 1rem;
  font-variant-numeric: tabular-nums;
  text-align: center;
}

button {
  width: 2.25rem;
  min-width: 0;
  padding: 0;
  background: #ffffff10;
  touch-action: manipulation;
}

.slider { grid-area: 1 / 2; width: 100%; min-width: 0; accent-color: var(--bucket) }

.bucket-a { --bucket: #c3ccd2 }
.bucket-b { --bucket: #d9b27c }
.bucket-c { --bucket: #efe6d2 }

/* They stand side by side only where there's room to tell them apart, and never on a phone. */
@media (width >= 44rem) {
  @container (width >= 27rem) {
    .mixer { grid-template-columns: repeat(3, minmax(0, 1fr)); gap: 4% }
    .measure { grid-template-columns: 1fr auto auto auto; column-gap: 0 }
    .slider { grid-area: 2 / 1 / auto / -1 }
    button { width: 1.625rem }
  }
}
