.tally { display: flex; flex-wrap: wrap; gap: 0.25rem 2rem; padding-top: 0.75rem; border-top: 1px solid var(--border) }
.tally strong { font: 600 1.6rem var(--font-heading) }

.envelopes { display: grid; grid-template-columns: repeat(auto-fill, minmax(14rem, 1fr)); gap: 1rem }

.envelope {
  position: relative;
  display: grid;
  justify-items: center;
  gap: 0.15rem;
  padding: 2.4rem 1rem 1rem;
  overflow: hidden;
  text-align: center;
  overflow-wrap: anywhere;
  background: var(--manila);
  border: 1px solid var(--manila-fold);
  border-radius: 6px;
  box-shadow: 0 2px 8px #3c1e001a;
}

/* This is the flap. */
.envelope::before {
  content: "";
  position: absolute;
  inset: 0 0 auto;
  height: 4.4rem;
  background: var(--manila-fold);
  clip-path: polygon(0 0, 100% 0, 50% 100%);
}

.envelope h3 { margin-top: 0.4rem; font-size: 1.4rem }
.envelope .row { justify-content: center; margin-top: 0.6rem }

.seal {
  position: relative;
  display: grid;
  place-items: center;
  width: 3.2rem;
  height: 3.2rem;
  color: var(--gold);
  background: radial-gradient(circle at 35% 30%, #a32c43, var(--curtain));
  border-radius: 50% 46% 52% 48%;
  box-shadow: inset 0 0 0 4px #0002, 0 2px 3px #0004;
}

.seal :global(svg) { width: 1.4rem; height: 1.4rem }
