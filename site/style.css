@import "stet/look";
@palette { color: #e0a040 }

:root {
  --brass: #e8b858;
  --cream: #f6e6c4;
  --ink: #3a2416;
  --binding: #7c1c1c;
}

html, body {
  margin: 0;
  height: 100%;
  overflow: hidden;
  background: #12201f;
}

main {
  height: 100dvh;
  display: grid;
  grid-template: "docket" auto "picture" minmax(0, 1fr) "counter" auto / minmax(0, 1fr);
}

canvas {
  grid-area: picture;
  display: block;
  width: 100%;
  height: 100%;
  cursor: pointer;
  touch-action: none;
  -webkit-user-select: none;
  user-select: none;
}

.no-gpu {
  position: fixed;
  inset: 40% 1rem auto;
  text-align: center;
  color: var(--cream);
}

/* In the shop its two buttons hang in a corner of the picture. In a job it's a strip of paper. */
.docket {
  grid-area: picture;
  place-self: start end;
  z-index: 1;
  padding: 0.4rem 0.75rem;
}

.docket.in-job {
  grid-area: docket;
  place-self: stretch;
  display: grid;
  grid-template: "title blows buttons" "goal goal buttons" / 1fr auto auto;
  align-items: baseline;
  gap: 0 1.25rem;
  padding-block: 0.2rem 0.3rem;
  line-height: 1.25;
  color: var(--ink);
  background: linear-gradient(var(--cream), #e6d0a0);
  border-bottom: 2px solid #8a5a30;
}

.docket h2, .book h2 {
  margin: 0;
  font: bold 1.15rem Georgia, serif;
  color: var(--binding);
}

.docket > h2 {
  grid-area: title;
}

.docket p {
  margin: 0;
}

.goal {
  grid-area: goal;
  font-size: 0.85rem;
}

.blows {
  grid-area: blows;
  white-space: nowrap;
  font-variant-numeric: tabular-nums;
}

.buttons {
  grid-area: buttons;
  display: flex;
  align-self: center;
  gap: 0.4rem;
}

.buttons button, .book header button {
  color: var(--cream);
  background: var(--binding);
  border: 1px solid var(--brass);
}

.buttons button:hover, .book header button:hover {
  background: #9c2824;
}

.buttons button:disabled {
  color: #b8b4ac;
  background: #4c4a48;
  border-color: #787470;
  opacity: 1;
}

.verdict {
  grid-area: picture;
  place-self: end center;
  z-index: 1;
}

.verdict:has(p) {
  display: flex;
  align-items: center;
  gap: 0.75rem;
  margin-bottom: 0.15rem;
  padding: 0.15rem 0.7rem;
  white-space: nowrap;
  color: var(--cream);
  background: #1e120b;
  border: 2px solid var(--brass);
  border-radius: 8px;
}

.verdict p {
  margin: 0;
  font: clamp(0.85rem, 3.7vw, 1.3rem) Georgia, serif;
}

.verdict b, .verdict .stars {
  color: var(--brass);
}

.book .stars {
  white-space: nowrap;
  color: #a86408;
}

/* A ledger, with ruled paper in a red binding. */
.book {
  box-sizing: border-box;
  width: min(36rem, 100vw - 1rem);
  max-width: none;
  padding: 0.9rem clamp(0.4rem, 3vw, 1.25rem);
  color: var(--ink);
  background: var(--cream);
  border: 5px solid var(--binding);
  border-left-width: 14px;
  border-radius: 4px 12px 12px 4px;
}

.book header {
  display: flex;
  align-items: center;
  justify-content: space-between;
}

.book h2 {
  font-size: 1.5rem;
}

.book div, .book table, .book tr, .book th, .book td {
  background: none;
  border-color: #c8a870;
}

.book tbody tr:is(:hover, :focus-within) {
  background: #ecd6a4;
}

.book th, .book td {
  padding-inline: 0.4rem;
  white-space: normal;
}

.book .row-link {
  font: bold 1rem Georgia, serif;
  color: var(--ink);
  text-align: left;
  white-space: normal;
}

.book small {
  display: block;
}

.counter {
  grid-area: counter;
  position: relative;
  display: flex;
  flex-wrap: wrap;
  align-items: center;
  justify-content: space-between;
  gap: 0.4rem 1.5rem;
  padding: 0.5rem 1.25rem;
  color: var(--cream);
  background: linear-gradient(#3a2416, #1e120b);
  border-top: 2px solid #8a5a30;
}

/* Its width is fixed, so that the sliders stay put as the numbers change. */
.score {
  display: grid;
  width: 16.5rem;
  white-space: nowrap;
  font-variant-numeric: tabular-nums;
}

.score strong {
  font: bold 1.15rem Georgia, serif;
  color: var(--brass);
}

.score span {
  white-space: nowrap;
}

.score small, .hint, .counter label {
  font-size: 0.8rem;
  color: inherit;
}

.hint {
  flex: 1 1 47rem;
  min-width: 0;
}

.hint p {
  margin: 0;
}

/* Words that are rewritten lie over an unseen copy of their longest. So in any font they have room
   for all their lines, and the picture above doesn't change size. */
[data-longest] {
  display: flow-root;
}

[data-longest]::before {
  content: attr(data-longest);
  visibility: hidden;
  float: left;
  width: 100%;
  margin-right: -100%;
}

.ticket {
  color: var(--brass);
}

.sliders {
  display: flex;
  flex: 1 1 16rem;
  max-width: 28rem;
  gap: 1rem;
}

.sliders label {
  flex: 1;
  min-width: 0;
  gap: 0;
}

.sliders input {
  width: 100%;
  min-width: 0;
  accent-color: var(--brass);
}

.switches {
  display: flex;
  align-items: center;
  gap: 0.9rem;
  white-space: nowrap;
}

.counter:has(.map) {
  min-height: 5.75rem;
  padding-right: 10rem;
}

/* It lies at the end of the counter. Each button is a little screen. */
.map {
  position: absolute;
  right: 0.6rem;
  display: grid;
  grid-template: repeat(3, 1.75rem) / repeat(4, min(2.1rem, 8.75vw));
  background: #1e120b;
  border: 1px solid #8a5a30;
  border-radius: 6px;
}

.map button {
  min-width: 0;
  min-height: 0;
  padding: 0;
  background: #587470 padding-box;
  border: 3px solid transparent;
  border-radius: 8px;
}

.map .marked {
  background-color: #ffd820;
}

.map [aria-current=true] {
  outline: 2px solid #fff;
  outline-offset: -2px;
}

/* In a narrower window, the hint has a row of its own. */
@media (max-width: 1880px) {
  .counter {
    row-gap: 0.15rem;
  }

  .hint {
    order: 1;
    flex-basis: 100%;
    display: flex;
    flex-wrap: wrap;
    column-gap: 1rem;
  }

  .ticket {
    flex: 1 1 47rem;
  }
}

/* On a phone, all is packed close to spare the picture. */
@media (max-width: 520px) {
  .counter, .counter:has(.map) {
    display: grid;
    grid-template: "score map" "sliders map" "switches switches" "hint hint" / minmax(0, 1fr) auto;
    gap: 0.15rem 0;
    padding: 0.3rem 0.6rem;
  }

  .map {
    position: static;
    grid-area: map;
    margin-left: 0.5rem;
  }

  .score {
    grid-area: score;
    width: auto;
    line-height: 1.2;
    white-space: normal;
  }

  .score strong {
    font-size: min(1.15rem, 5vw);
  }

  .score small, .sliders label, .hint {
    font-size: 0.72rem;
    line-height: 1.25;
  }

  .sliders {
    grid-area: sliders;
    flex-wrap: wrap;
    gap: 0 0.5rem;
  }

  .sliders label {
    grid-template-columns: 1fr;
    min-width: min-content;
  }

  .switches {
    grid-area: switches;
    flex-wrap: wrap;
    gap: 0.15rem min(0.9rem, 3.5vw);
  }

  .hint {
    grid-area: hint;
  }
}

/* A job's four buttons keep to one row, to spare the picture. */
@media (max-width: 860px) {
  .in-job .buttons {
    gap: 0.25rem;
  }

  .in-job .buttons button {
    padding-inline: 0.3rem;
    font-size: min(0.8rem, 3.3vw);
  }

  .in-job .buttons svg {
    display: none;
  }
}

@media (max-width: 700px) {
  .docket.in-job {
    grid-template: "title blows" "goal goal" "buttons buttons" / 1fr auto;
    column-gap: 0.5rem;
    padding-inline: 0.6rem;
  }

  .docket > h2 {
    font-size: 1rem;
  }

  .in-job .buttons button {
    flex: auto;
    margin-top: 0.15rem;
  }
}

/* A phone on its side has no height to spare. */
@media (max-height: 450px) and (orientation: landscape) {
  .counter {
    gap: 0 1rem;
    padding-block: 0.2rem;
  }

  .score {
    width: 13rem;
  }

  .score small, .ticket, .hint span {
    display: none;
  }
}
