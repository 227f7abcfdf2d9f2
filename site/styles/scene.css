.scene {
  --billing: 25rem;
  --stage: max(20rem, min(100dvh, 100vw - var(--billing) - 2rem));

  position: relative;
  display: grid;
  grid-template-columns: var(--stage) var(--billing);
  grid-template-rows: minmax(100dvh, auto);
  justify-content: center;
  isolation: isolate;
  outline: none;
}

.street {
  position: absolute;
  z-index: -1;
  width: 100%;
  height: 100%;
}

.dancer {
  align-self: end;
  width: var(--stage);
  height: var(--stage);
}

.billing {
  display: grid;
  align-self: center;
  gap: 1.1rem;
  margin-block: 1rem;
  padding: 1.75rem 1.75rem 2.5rem;
  border-radius: 14px 14px 0 0;
  background:
    linear-gradient(90deg, var(--aqua) 0 25%, var(--gold) 0 50%, var(--pink) 0 75%, #ff7a1a 0)
      bottom / 100% 1.1rem no-repeat,
    #170d26f0;

  /* This cuts the colored band along the bottom into fringe. */
  mask:
    linear-gradient(#000 0 0) top / 100% calc(100% - 0.8rem) no-repeat,
    repeating-linear-gradient(90deg, #000 0 5px, transparent 5px 7px);
}

.kicker {
  color: var(--gold);
  font-size: 0.8rem;
  font-weight: 700;
  letter-spacing: 0.1em;
  text-transform: uppercase;
}

.kicker + h1 {
  margin-top: -0.6rem;
}

.award {
  display: flex;
  align-items: center;
  gap: 0.6rem;
  font-size: 2rem;
  line-height: 1.1;
}

.award svg {
  flex: none;
  width: 3rem;
  height: 3rem;
  color: var(--ribbon);
}

.award-none { --ribbon: var(--aqua); }
.award-third { --ribbon: #e08b4c; }
.award-second { --ribbon: #d5dbe8; }
.award-first { --ribbon: var(--gold); }
.award-best { --ribbon: #ff7dbb; }

.verdict {
  display: grid;
  grid-template-columns: 7rem 1fr;
  align-items: center;
  gap: 1rem;
}

.choices {
  display: grid;
  grid-template-columns: repeat(auto-fit, minmax(9.5rem, 1fr));
  gap: 0.6rem;
}

.choices > * {
  min-height: 2.75rem;
}

.title {
  font-size: 2.6rem;
  line-height: 1.05;
}

.gallery header {
  display: flex;
  align-items: center;
  margin-top: -0.4rem;
}

.gallery h2 {
  flex: 1;
}

.entries {
  display: grid;
  grid-template-columns: repeat(5, minmax(0, 1fr));
  gap: 0.5rem;
}

.entry {
  position: relative;
  display: grid;
  gap: 0.2rem;
  color: var(--dim);
  font-size: 0.75rem;
  text-align: center;
  text-decoration: none;
}

.thumbnail {
  aspect-ratio: 1;
  border-radius: 8px;
  background: var(--raised);
}

.thumbnail.blank {
  display: grid;
  place-items: center;
  background: var(--cream);
  color: var(--night);
  font-size: 1.3rem;
}

.entry:hover .thumbnail {
  box-shadow: 0 0 0 2px var(--cream);
}

.best {
  border-radius: 1rem;
  background: var(--ribbon);
  color: var(--night);
  font-weight: 700;
}

@media (max-width: 760px), (orientation: portrait) {
  .scene {
    --stage: min(100vw, max(20rem, 62dvh));

    grid-template-columns: 100%;
    grid-template-rows: auto auto;
    justify-items: center;
  }

  .street {
    height: var(--stage);
  }

  .billing {
    width: min(100% - 1.5rem, 32rem);
    margin-top: 0;
    padding: 1rem 1rem 2.25rem;
  }
}
