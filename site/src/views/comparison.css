.comparison { display: grid; grid-template-columns: minmax(0, 1fr); gap: 0.5rem; margin: 0 }
.comparison > div { display: grid; grid-template-columns: auto 1fr; gap: 0.25rem 0.5rem }
dt { color: var(--dust); font-size: 0.875rem; font-weight: 400 }
dd { margin: 0 }
.note { font-size: 0.875rem; text-align: right }
.matches { color: #a9dd9a }

.gauge { position: relative; display: flex; grid-column: 1 / -1; height: 0.625rem }
.gauge span { flex: 1 }
.gauge i { position: absolute; top: 50%; translate: -50% -50% }

.goal {
  left: 50%;
  height: 1rem;
  border: solid var(--chalk);
  border-width: 0 2px;
  background: linear-gradient(#17120f 0 0) center / 1px 100% no-repeat;
}

.needle {
  width: 0.875rem;
  height: 0.875rem;
  border: 2px solid #17120f;
  border-radius: 50%;
  background: #fff;
  transition: left 0.3s;
}

.dots { display: inline-flex; gap: 3px; vertical-align: middle }

.dots i {
  width: 7px;
  height: 7px;
  border-radius: 50%;
  background: #ffd98a;
  box-shadow: 0 0 0 1.5px #2a1a0e;
}
