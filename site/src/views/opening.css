/* The kiln shrinks on a short screen, so that it and the score can be seen whole together. */
#opening {
  --room: 0.5rem;
  --outcome-height: calc(2.2rem + 13.34cqi);
  --kiln-height: calc(100svh - var(--warning-height) - var(--outcome-height) - 2 * var(--room));
  scroll-margin-block: var(--room);
}

.big-kiln { position: relative; max-width: calc(var(--kiln-height) * 5 / 4); margin-inline: auto }
#big-kiln { position: relative; display: block; width: 100%; pointer-events: none }

/* These follow the doorway that brickwork.stet draws. */
.chamber {
  position: absolute;
  inset: 9% 15% 9%;
  border-radius: 50% 50% 0 0 / 53% 53% 0 0;
  background:
    linear-gradient(transparent 76%, #4b3a2c 76%, #77604a),
    radial-gradient(70% 60% at 50% 62%, #4a3222, #0f0906);
}

.big-kiln > .pot { position: absolute; bottom: 10%; left: 18%; width: 64% }
.chamber:has(+ .pairs) { background: radial-gradient(70% 70% at 50% 55%, #4a3222, #0f0906) }
.pairs { position: absolute; inset: auto 15% 10%; container-type: inline-size }
.pair { display: flex; justify-content: center; gap: 1cqi; border-bottom: 1cqi solid #5a4230 }
figure { position: relative; width: 31cqi; margin: 0 0 1cqi }

/* The captions are in the gaps beside the bowls' feet. */
figcaption {
  position: absolute;
  bottom: 0;
  left: 86%;
  font-size: max(0.6875rem, 3.6cqi);
  line-height: 1.1;
}

.pot figcaption { right: 86%; left: auto; text-align: right }
figcaption b { display: block }

/* With this, the kiln is as tall as the hidden map, so that the tabs below them stay put. */
.outcome { display: grid; place-content: center; min-height: var(--outcome-height) }

.primary { min-height: 3rem; padding: 0 2.5rem; font-size: 1.125rem }
.score { font: 1.375rem var(--font-heading) }
.score b { color: var(--ember); font-size: 3.5rem; font-weight: 500 }

/* On a phone that's held sideways, the score gives up room to the kiln, but can still wrap. */
@media (height < 30rem) {
  #opening { --outcome-height: 4rem }
  .score b { font-size: 2.25rem; line-height: 1 }
}
