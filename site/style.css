@import "stet/look";

@palette { color: #c8322f; gray: warm }

:root {
  --ink: #2a1626;
  --faded-ink: #6f5d63;
  --paper: #fff4dc;
  --red: #c22a24;
  --gold: #f6c445;
  --pale-gold: #ffe9a8;
  --font-heading: "Iowan Old Style", "Palatino Linotype", Palatino, Georgia, serif;
}

h1, h2, h3 { font-family: var(--font-heading); font-weight: 700; }

main { height: 100dvh; overflow: hidden; background: var(--ink); color: var(--ink); }
.scene { display: block; width: 100%; height: 100%; min-height: 0; }

.overline {
  color: var(--red);
  font-size: 0.72rem;
  font-weight: 700;
  letter-spacing: 0.12em;
  text-transform: uppercase;
}

/* The rooms fill the window, spilling out of the stage's own box, which keeps the troupe clear of
   the signs and controls. In a wide window, those hang over the side walls. */
.walking {
  --side: clamp(11rem, 50vw - 48vh, 19rem);

  position: relative;
  height: 100%;
  display: grid;
  grid-template:
    "room  .          troupe" auto
    "room  .          tools" 1fr
    "shape commentary feet" auto
    / var(--side) 1fr var(--side);
  align-items: start;
  gap: 0.75rem;
  padding: min(1.1rem, 2vh);
}

.walking > * { position: relative; }

.walking > .scene {
  position: absolute;
  inset: 0 var(--side);
  width: calc(100% - 2 * var(--side));
  overflow: visible;
}

/* A busy day's signs reach down as far as the top rows, so the stage keeps wholly between them. */
@media (not (max-aspect-ratio: 5 / 4)) {
  .walking.busy > .scene {
    --margin: calc(var(--side) + min(1.1rem, 2vh) + 2px);

    inset: 0 var(--margin);
    width: calc(100% - 2 * var(--margin));
  }
}

.tools { grid-area: tools; display: flex; justify-content: end; gap: 0.5rem; }
.tools button { border: 2px solid var(--ink); background: var(--paper); color: var(--ink); }

.interval { width: min(20rem, 90vw); background: var(--paper); text-align: center; }
.interval[open] { display: grid; gap: 0.8rem; }
.interval > * { margin: 0; }
.interval h2 { font-size: 1.5rem; }

:is(.interval, .choices) button {
  height: auto;
  padding: 0.55rem 0.8rem;
  border: 2px solid var(--ink);
  border-radius: 0.6rem;
  box-shadow: 0 3px 0 var(--ink);
  font-weight: 700;
}

:is(.interval, .choices) button:not(.primary) { background: white; }
:is(.interval, .choices) button:not(.primary):hover { background: var(--pale-gold); }

/* In a tall one, the signs go above the stage and the controls below it. */
@media (max-aspect-ratio: 5 / 4) {
  .walking {
    grid-template:
      "room       troupe" auto
      "room       tools" 1fr
      "commentary commentary" auto
      "shape      feet" auto
      / 1fr 1fr;
    padding: 0.6rem;
  }

  /* Of the stage's 660 units, the 460 from the highest mark to the scales get what's left between
     them. The room is kept even with no commentary, so that the picture doesn't jump. It
     shrinks only by the excess, when a pile of news needs more than that room. */
  .walking > .scene {
    --above: 10rem;
    --below: 12.5rem;
    --commentary-top: calc(100% + 0.8rem);
    --excess: max(100dvh - var(--below) - var(--commentary-top), 0px);
    --unit: calc((max(100dvh - var(--above) - var(--below), 30dvh) - var(--excess)) / 460);

    grid-row: auto / commentary-start;
    inset: calc((100dvh + var(--above) - var(--below) - var(--excess)) / 2 - 354 * var(--unit)) 0 auto;
    width: 100%;
    height: calc(660 * var(--unit));
  }
}

/* The first screen and the last are a circus poster beside a picture. */
.bill { display: grid; grid-template: 100% / clamp(min(27rem, 50vw), 36vw, 31rem) 1fr; height: 100%; }

.poster {
  display: grid;
  align-content: safe center;
  gap: min(1.1rem, 2vh);
  overflow-y: auto;
  padding: 2vh clamp(1.2rem, 2.8vw, 2.6rem);
  border: 0.8rem solid;
  border-image: repeating-linear-gradient(135deg, var(--red) 0 1rem, var(--paper) 0 2rem) 14;
  outline: 2px solid var(--ink);
  outline-offset: -0.9rem;
  background: var(--paper);
  text-align: center;
}

.poster p { margin: 0; }
.poster hgroup p { color: inherit; }
.poster hgroup .overline { color: var(--red); font-size: 0.8rem; }
.poster h1 { margin: 0.4rem 0; font-size: clamp(2rem, 3.9vw, 3.4rem); line-height: 1; }

@media (max-aspect-ratio: 1) {
  .bill { grid-template: minmax(30%, 1fr) minmax(0, auto) / 100%; }
  .poster { order: 1; gap: 0.6rem; padding: 0.9rem; }
  .poster h1 { margin: 0.2rem 0; font-size: min(7.6vw, 3rem); }
}

.room-studio { --wall: #3f8f92; --panel: #276068; --floor: #d9a066; }
.room-attic { --wall: #c98f58; --panel: #8a5634; --floor: #b7855c; }
.room-linen_room { --wall: #8ea6dc; --panel: #5a6cae; --floor: #e6dac6; }
.room-landing { --wall: #6f9f68; --panel: #416c4b; --floor: #c98f5d; }
.room-stairs { --wall: #dcae55; --panel: #9a6234; --floor: #a26a44; }
.room-library { --wall: #9a4452; --panel: #5f2c38; --floor: #b98658; }
.room-conservatory { --wall: #86c6ad; --panel: #468f7c; --floor: #d98a66; }
.room-dining_room { --wall: #54609f; --panel: #353c70; --floor: #c79a6b; }
.room-gallery { --wall: #d38888; --panel: #94505e; --floor: #e8e0d4; }
.room-music_room { --wall: #9470b4; --panel: #5e4482; --floor: #d6a66e; }
.room-hall { --wall: #e2a45c; --panel: #a85c3c; --floor: #efe3cb; }

.costume-bruno { --suit: #d7372f; --skin: #f0b48c; --hair: #2b1b22; }
.costume-olga { --suit: #2f74c9; --skin: #f8cfae; --hair: #e9b93f; }
.costume-tiny { --suit: #2c9a66; --skin: #e7a579; --hair: #b14d1f; }
.costume-magda { --suit: #8a4cc0; --skin: #c98a5e; --hair: #2b1b22; }
.costume-kofi { --suit: #f0a11b; --skin: #96603c; --hair: #1d1418; }
.costume-sven { --suit: #17a2ae; --skin: #f8cfae; --hair: #f3dc8a; }
.costume-yuki { --suit: #e9558f; --skin: #f3cb9f; --hair: #1d1418; }
.costume-lola { --suit: #ef6c25; --skin: #b5764c; --hair: #43231a; }
.costume-remy { --suit: #3b4796; --skin: #efbd98; --hair: #c22f3d; }
.costume-pip { --suit: #e5332f; --skin: #fad3b4; --hair: #ef7d1e; }
