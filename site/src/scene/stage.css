.stage {
  --sky-top: #7cc0e8;
  --sky-bottom: #f4f0da;
  --far: #bfd9c8;
  --near: #a9c0c4;
  --windows: #e9f2ee;
  --leaves: #8db88f;

  position: relative;
  background: linear-gradient(var(--sky-top), var(--sky-bottom) 80%);
  border-radius: 14px;
  overflow: hidden;
  user-select: none;
}

/* The day wears on from one job to the next. */
.sky-lamp, .sky-seaside, .sky-barrows { --sky-top: #5fb0e6; --sky-bottom: #dff1f6 }

.sky-detour {
  --sky-top: #86b4dc;
  --sky-bottom: #ffe2ae;
  --far: #dcd3ad;
  --near: #c5b8a8;
  --windows: #fbeed0;
  --leaves: #a3b27f;
}

.sky-avenue, .sky-mile {
  --sky-top: #8e9fd8;
  --sky-bottom: #ffcfa8;
  --far: #d6b3b4;
  --near: #ad9bb3;
  --windows: #ffe7a3;
  --leaves: #8a9594;
}

svg { display: block; width: 100%; touch-action: pinch-zoom }
.aiming svg, .scored svg { cursor: crosshair }

.world { transition: scale 0.5s ease-out }
.dragged .world { transition: none }

.gloom { fill: #27324d; opacity: 0; transition: opacity 0.6s }
.flying .gloom { opacity: 0.22; transition-duration: 6s }
.raining .gloom, .scored .gloom { opacity: 0.48 }

/* The last throw stays faintly, to aim the next one by. */
.aiming .latest, .editing .latest { opacity: 0.3 }

@media (max-width: 44rem) {
  .stage { margin-inline: -0.75rem; border-radius: 0 }
}

/* A finger can't scroll by the picture, so in a short window it leaves room for the controls. */
@media (height <= 32rem) {
  .stage { width: min(100%, (100svh - 7rem) * 1.98); margin-inline: auto; border-radius: 14px }
}
