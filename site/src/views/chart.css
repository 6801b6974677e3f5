.chart { position: relative; container-type: inline-size }
.board { position: relative; border-radius: 12px; user-select: none; -webkit-user-select: none }

/* A finger drags inside the triangle, and scrolls the page from anywhere else. */
.triangle {
  position: absolute;
  inset: 0;
  clip-path: polygon(50% 5%, 98% 93%, 2% 93%);
  cursor: crosshair;
  touch-action: none;
}

#chart { display: block; width: 100% }

.key canvas { width: 1.25rem; border-radius: 50%; background: #4a3e35 }
.chip { width: 1.25rem; height: 1.25rem; border-radius: 50%; background: #7d6e61 }
.chip.other { scale: 0.6 }
.ring { width: 1.25rem; height: 1.25rem; border: 2px solid var(--ember); border-radius: 50% }
