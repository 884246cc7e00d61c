@import "stet/look";
@palette { color: #e0a040 }

:root {
  --brass: #e8b858;
  --cream: #f6e6c4;
}

html, body {
  margin: 0;
  height: 100%;
  overflow: hidden;
  background: #12201f;
}

main {
  height: 100dvh;
  display: grid;
  grid-template: minmax(0, 1fr) auto / minmax(0, 1fr);
}

canvas {
  display: block;
  width: 100%;
  height: 100%;
  cursor: pointer;
  touch-action: none;
  -webkit-user-select: none;
  user-select: none;
}

.no-gpu {
  position: fixed;
  inset: 40% 1rem auto;
  text-align: center;
  color: var(--cream);
}

.counter {
  display: flex;
  flex-wrap: wrap;
  align-items: center;
  justify-content: space-between;
  gap: 0.4rem 1.5rem;
  padding: 0.5rem 1.25rem;
  color: var(--cream);
  background: linear-gradient(#3a2416, #1e120b);
  border-top: 2px solid #8a5a30;
}

/* Its width is fixed, so that the sliders stay put as the numbers change. */
.score {
  display: grid;
  width: 16.5rem;
  white-space: nowrap;
  font-variant-numeric: tabular-nums;
}

.score strong {
  font: bold 1.15rem Georgia, serif;
  color: var(--brass);
}

.score small, .hint, .counter label {
  font-size: 0.8rem;
  color: inherit;
}

.hint {
  flex: 1 1 47rem;
  min-width: 0;
}

.hint p {
  margin: 0;
}

/* It keeps to one line, or the picture above would change size as it's rewritten. */
.job {
  min-height: 1lh;
  overflow: hidden;
  white-space: nowrap;
  text-overflow: ellipsis;
  color: var(--brass);
}

.sliders {
  display: flex;
  flex: 1 1 16rem;
  max-width: 28rem;
  gap: 1rem;
}

.sliders label {
  flex: 1;
  min-width: 0;
  gap: 0;
}

.sliders input {
  width: 100%;
  min-width: 0;
  accent-color: var(--brass);
}

.switches {
  display: flex;
  align-items: center;
  gap: 0.9rem;
  white-space: nowrap;
}

/* In a narrower window, the hint has a row of its own. */
@media (max-width: 1880px) {
  .counter {
    row-gap: 0.15rem;
  }

  .hint {
    order: 1;
    flex-basis: 100%;
    display: flex;
    flex-wrap: wrap;
    column-gap: 1rem;
  }

  .job {
    flex: 1 1 47rem;
  }
}

/* Here the ticket can need two lines, so it always has room for them. */
@media (max-width: 800px) {
  .job {
    height: 2lh;
    white-space: normal;
  }
}

/* A phone on its side has no height to spare. */
@media (max-height: 450px) {
  .counter {
    gap: 0 1rem;
    padding-block: 0.2rem;
  }

  .score small, .job, .hint span {
    display: none;
  }
}
