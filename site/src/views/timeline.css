.timeline { margin: 0; font-size: 0.75rem }
.scroller { overflow-x: auto; border-radius: var(--radius) }

.plot {
  position: relative;
  min-width: 56rem;
  padding-top: 1.5rem;
  overflow: hidden;
  background: #173a57;
}

.night, .midnight, .present, .lane > *, .crest {
  position: absolute;
  white-space: nowrap;
  transition: 0.9s ease-in-out;
  transition-property: left, right, width, background-color;
}

.night, .midnight, .present { top: 0; bottom: 0; pointer-events: none }
.night { background: #0f2a42 }
.midnight { padding: 0.2rem 0.4rem; border-left: 1px solid #ffffff1f; color: var(--sea-mist) }
.present { border-left: 2px solid white }

.present span {
  position: absolute;
  bottom: 0;
  padding: 0.15rem 0.45rem;
  border-radius: 0 4px 0 0;
  background: white;
  color: var(--deep-sea);
  font-weight: 700;
}

.lane { position: relative; height: 1.75rem }
.lane > * { top: 50%; translate: 0 -50% }
.tether { height: 1px; background: var(--anchor); opacity: 0.55 }
.range { height: 1.3rem; border-radius: 0 4px 4px 0; background: var(--anchor); opacity: 0.22 }

.moment {
  z-index: 1;
  padding-inline: 0.4rem;
  border-radius: 0 4px 4px 0;
  background: color-mix(in srgb, var(--anchor) 22%, #12304a);
  border-left: 3px solid var(--anchor);
  color: var(--anchor);
  font-weight: 600;
  line-height: 1.3rem;
}

.lane .before { height: 100% }
.before { height: 1.1rem; border-left: 2px dotted var(--anchor, var(--sea-mist)) }

.dot { width: 0.85rem; height: 0.85rem; border: 2px solid var(--deep-sea); border-radius: 50% }
.lane .dot { z-index: 1; width: 1rem; height: 1rem; translate: -50% -50% }
.lane .dot:hover { scale: 1.3 }
.upcoming { border-color: white; background-color: var(--deep-sea) }
.overdue { border-radius: 3px; background-color: #ff6b61 }
.reopened { border-radius: 3px; background-color: #ffb938; rotate: 45deg }

.superseded {
  border-color: #8aa2b5;
  background: linear-gradient(135deg, var(--deep-sea) 42%, #8aa2b5 0 58%, var(--deep-sea) 0);
}

.standby { border: 2px dashed #ffb938; border-radius: 3px; background-color: var(--deep-sea) }
.done { background-color: #4fd18b }

.sea { position: relative; height: 5rem; margin-top: 0.2rem }
.sea svg { display: block; width: 100%; height: 100% }
.sea polygon { stroke-width: 1.25; vector-effect: non-scaling-stroke }
.tide { fill: #1b6692; stroke: #3f97c4 }
.surge { fill: #6fd0f640; stroke: var(--anchor); stroke-dasharray: 4 3 }
.crest { padding-right: 0.5rem; color: var(--anchor) }
.tide-label { position: absolute; bottom: 2.1rem; right: 0.5rem; color: var(--sea-mist) }

figcaption {
  display: flex;
  flex-wrap: wrap;
  gap: 0.1rem 1rem;
  margin-top: 0.5rem;
  color: var(--sea-mist);
  font-size: inherit;
}

figcaption span { display: flex; gap: 0.35rem; align-items: center }

@media (prefers-reduced-motion: reduce) {
  .plot * { transition: none }
}
