.outlook { display: grid; grid-template-columns: repeat(4, minmax(0, 1fr)); gap: 1rem; margin: 0 }

.outlook > div {
  display: flex;
  flex-wrap: wrap;
  gap: 0 0.6rem;
  align-content: start;
  padding-inline-start: 0.8rem;
  border-inline-start: 2px solid var(--anchor);
  font-size: 0.82rem;
}

dt {
  display: flex;
  flex: 1 1 100%;
  gap: 0.4rem;
  align-items: center;
  color: var(--anchor);
  font-weight: 600;
}

dd { margin: 0; color: var(--sea-mist) }

.figure {
  flex: 1 1 100%;
  color: white;
  font-size: clamp(1.15rem, 2.3vw, 1.8rem);
  font-weight: 650;
  line-height: 1.3;
}

.flooding { flex: 1 1 100%; color: white; font-weight: 600; overflow-wrap: anywhere }
.shift { font-weight: 600 }
.worse { color: var(--destructive) }

@media (max-width: 48rem) {
  .outlook { grid-template-columns: repeat(2, minmax(0, 1fr)) }
}
