.big-kiln { position: relative }
#big-kiln { position: relative; display: block; width: 100%; pointer-events: none }

/* These follow the doorway that brickwork.stet draws. */
.chamber {
  position: absolute;
  inset: 9% 15% 9%;
  border-radius: 50% 50% 0 0 / 53% 53% 0 0;
  background:
    linear-gradient(transparent 76%, #4b3a2c 76%, #77604a),
    radial-gradient(70% 60% at 50% 62%, #4a3222, #0f0906);
}

.pot { position: absolute; bottom: 10%; left: 18%; width: 64% }
.cooling { animation: cool 2.6s ease-in }

@keyframes cool {
  from { filter: sepia(1) saturate(5) brightness(1.5) hue-rotate(-14deg) }
  to { filter: sepia(0) saturate(1) brightness(1) hue-rotate(0deg) }
}

.outcome { display: grid; place-items: center; min-height: 4.5rem }
.primary { min-height: 3rem; padding: 0 2.5rem; font-size: 1.125rem }
.score { font: 1.375rem var(--font-heading) }
.score b { color: var(--ember); font-size: 3.5rem; font-weight: 500 }
