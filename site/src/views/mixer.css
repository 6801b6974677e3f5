.mixer { display: grid; grid-template-columns: repeat(3, minmax(0, 1fr)); gap: 1.25rem; padding: 0 0.75rem }
.measure { gap: 0.125rem }
.measure > span { display: flex; justify-content: space-between; align-items: baseline }
b { color: var(--bucket); font: 600 1.25rem var(--font-heading) }
.share { font-size: 1.125rem; font-variant-numeric: tabular-nums }
input { width: 100%; accent-color: var(--bucket) }

.bucket-a { --bucket: #c3ccd2 }
.bucket-b { --bucket: #d9b27c }
.bucket-c { --bucket: #efe6d2 }
