.sheet { position: relative; container-type: inline-size }
.map { position: relative; aspect-ratio: 600 / 560; border-radius: 12px; cursor: crosshair }
.map:focus-visible { outline-offset: -4px }
canvas { position: absolute; inset: 0; width: 100%; height: 100% }

.probe {
  position: absolute;
  width: 0.875rem;
  height: 0.875rem;
  border: 2px solid var(--chalk);
  box-shadow: 0 0 0 1.5px #17120f, inset 0 0 0 1.5px #17120f;
  translate: -50% -50%;
  rotate: 45deg;
}

.key b { flex: none; width: 1rem; height: 1rem; line-height: 1 }
.star { color: #ffd98a; font-size: 1.125rem }
.ring { border: 3px solid #fff; border-radius: 50% }
.border { border: 2px solid var(--chalk); border-radius: 3px }
.dot { border-radius: 50%; background: #c98f5e; scale: 0.375 }
.key .contour { height: 1px; background: var(--dust) }
