.mixer { display: grid; grid-template-columns: repeat(3, minmax(0, 1fr)); gap: 4%; padding: 0 1% }
.measure { display: grid; grid-template-columns: 1fr auto auto auto; align-items: center }
b { color: var(--bucket); font: 600 1.25rem var(--font-heading) }

.share {
  min-width: 2.5rem;
  font-size: 1rem;
  font-variant-numeric: tabular-nums;
  text-align: center;
}

button {
  width: 1.625rem;
  min-width: 0;
  padding: 0;
  background: #ffffff10;
  touch-action: manipulation;
}

input { grid-column: 1 / -1; width: 100%; min-width: 0; accent-color: var(--bucket) }

.bucket-a { --bucket: #c3ccd2 }
.bucket-b { --bucket: #d9b27c }
.bucket-c { --bucket: #efe6d2 }

/* On a phone, each bucket has a row, so that its slider is long enough for a finger. */
@media (width < 44rem) {
  .mixer { grid-template-columns: minmax(0, 1fr); gap: 0.25rem }
  .measure { grid-template-columns: 1.25rem 1fr auto 3rem auto; column-gap: 0.25rem }
  input { grid-area: 1 / 2 }
  button { width: 2.25rem }
}
