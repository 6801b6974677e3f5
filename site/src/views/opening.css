.big-kiln { position: relative }
#big-kiln { position: relative; display: block; width: 100%; pointer-events: none }

/* These follow the doorway that brickwork.stet draws. */
.chamber {
  position: absolute;
  inset: 9% 15% 9%;
  border-radius: 50% 50% 0 0 / 53% 53% 0 0;
  background:
    linear-gradient(transparent 76%, #4b3a2c 76%, #77604a),
    radial-gradient(70% 60% at 50% 62%, #4a3222, #0f0906);
}

.big-kiln > .pot { position: absolute; bottom: 10%; left: 18%; width: 64% }
.chamber:has(+ .pairs) { background: radial-gradient(70% 70% at 50% 55%, #4a3222, #0f0906) }
.pairs { position: absolute; inset: auto 15% 10%; container-type: inline-size }
.pair { display: flex; justify-content: center; gap: 1cqi; border-bottom: 1cqi solid #5a4230 }
figure { position: relative; width: 31cqi; margin: 0 0 1cqi }

/* The captions are in the gaps beside the bowls' feet. */
figcaption {
  position: absolute;
  bottom: 0;
  left: 86%;
  font-size: max(0.6875rem, 3.6cqi);
  line-height: 1.1;
}

.pot figcaption { right: 86%; left: auto; text-align: right }
figcaption b { display: block }

/* With this, the kiln is as tall as the hidden map, so that the tabs below them stay put. */
.outcome {
  display: grid;
  place-content: center;
  box-sizing: content-box;
  height: 2.2rem;
  padding-block: 6.67%;
}

.primary { min-height: 3rem; padding: 0 2.5rem; font-size: 1.125rem }
.score { font: 1.375rem var(--font-heading) }
.score b { color: var(--ember); font-size: 3.5rem; font-weight: 500 }

/* On a phone her recipe appears above the kiln, and may push the score down by this much. */
@media (width < 44rem) {
  .outcome { scroll-margin-bottom: 3rem }
}
