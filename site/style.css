@import "stet/look";
@palette { color: #1aa6b8 }

/*
  Each part of the page has its rules together, and then what changes in other windows. These three
  come up in several parts. A window can be more than one of them, and then the later rule wins.

    a phone, either way up    (width <= 640px) or (height <= 480px)
    a sideways phone          (height <= 480px)
    an upright phone          (width <= 420px)

  `windows` in src/app_tests/helpers.tests has a size on either side of each limit in this file.
*/

:root {
  --ink: #12283c;
  --paper: #fff6e4;
  --faint: #b4c8d4;
  --gold: #ffd76a;

  /* Other panels leave room for someone's card, and for the gap beside it. */
  --card-width: 16rem;
  --panel-gap: 0.4rem;
}

html, body { height: 100%; overflow: hidden; background: var(--ink); }
main { user-select: none; font-variant-numeric: tabular-nums; }
canvas { position: fixed; inset: 0; width: 100%; height: 100%; touch-action: none; cursor: crosshair; }
canvas:focus-visible { outline: 2px solid var(--ink); outline-offset: -2px; }

.panel {
  padding: 0.6rem 0.9rem;
  border-radius: 0.8rem;
  color: var(--paper);
  background: #12283ceb;
  box-shadow: 0 2px 12px #0004;
  pointer-events: auto;
}
.panel h1, .panel h2 { margin: 0; font: italic 600 1.1rem/1.3 Georgia, serif; }
.panel dl { display: flex; justify-content: space-between; gap: 1.2rem; margin: 0; }
.panel dl > div { display: flex; flex-direction: column-reverse; justify-content: flex-end; }
.panel dt { font-size: 0.75rem; color: var(--faint); white-space: nowrap; }
.panel dd { margin: 0; font-size: 1.2rem; font-weight: 700; line-height: 1.2; color: var(--tone); white-space: nowrap; }

.stars { display: inline-flex; color: var(--faint); }
.stars .earned, .score .total svg { color: var(--gold); }
.stars .earned svg, .score .total svg { fill: currentColor; }
.stars > span { display: flex; }
.score button, .plan .switch { color: var(--paper); background: #ffffff20; }

/* ---- Over the map */

/* A label is centered on its place, but slides in from the window's edge while that's in sight. */
.district {
  position: fixed;
  left: var(--x);
  translate: clamp(-100%, clamp(2px - var(--x), -50%, 100vw - 2px - var(--x) - 100%), 0%) -50%;
  margin: 0;
  padding: 0.05rem 0.55rem;
  border-radius: 1rem;
  font: italic 0.8rem/1.5 Georgia, serif;
  white-space: nowrap;
  color: var(--paper);
  background: #12283cb8;
  pointer-events: none;
}
.district b { font: 600 0.72rem var(--font-sans); color: var(--gold); }
.crosshair { position: fixed; width: 18px; height: 18px; translate: -50% -50%; border: 2px solid var(--paper); border-radius: 50%; box-shadow: 0 0 0 2px var(--ink), inset 0 0 0 1px var(--ink); pointer-events: none; }
.crosshair p { position: absolute; top: 22px; left: 50%; translate: -50%; margin: 0; padding: 0.1rem 0.6rem; border-radius: 1rem; font-size: 0.8rem; white-space: nowrap; color: var(--paper); background: var(--ink); }
.no-gpu { position: fixed; top: 40%; left: 50%; translate: -50%; }

/* These two sit above the toolbar's row. */
.zoom { position: fixed; right: 0.1rem; bottom: 3rem; width: 10rem; height: 0; }
.toasts { --toasts-inset: auto 0.6rem 4.5rem auto; }

/* On a phone the labels would hide much of the city, and a pinch does the zoom buttons' job. */
@media (width <= 640px) or (height <= 480px) {
  .district, .zoom { display: none; }
}

/* ---- Along the top: the headcount, the score and someone's card */

.top { position: fixed; inset: 0.6rem 0.6rem auto; display: flex; justify-content: space-between; align-items: start; gap: var(--panel-gap); pointer-events: none; }
.side { min-width: 0; display: flex; flex-direction: column; align-items: end; gap: var(--panel-gap); }

.headcount { flex-shrink: 100; }
.headcount header { display: flex; justify-content: space-between; align-items: baseline; gap: 1rem; }
.headcount time { white-space: nowrap; font-size: 0.85rem; color: var(--faint); }
.shares { display: flex; height: 5px; margin: 0.4rem 0; border-radius: 3px; overflow: hidden; }
.shares > div { background: var(--tone); }
.walking { --tone: var(--paper); }
.swimming { --tone: #4fdbe0; }
.home { --tone: var(--gold); }
.sent-on { --tone: #ff9484; }

.score p { margin: 0; font-size: 0.75rem; line-height: 1.3; color: var(--faint); }
.score dl { margin-bottom: 0.2rem; }
.score p b { color: var(--paper); }
.score footer { display: flex; flex-wrap: wrap; justify-content: space-between; align-items: center; gap: 0.1rem 0.6rem; margin-top: 0.2rem; }
.score .total { display: flex; align-items: center; gap: 0.25rem; white-space: nowrap; color: var(--paper); }

.biography { width: var(--card-width); max-width: 100%; }
.biography p { margin: 0.1rem 0 0; font-size: 0.85rem; color: var(--tone); }

@media (width <= 640px) or (height <= 480px) {
  .top .panel { padding: 0.35rem 0.6rem; }
  .top h1, .top h2, .panel dd { font-size: 0.85rem; }
  .headcount header, .panel dl { gap: 0.6rem; }
  .headcount time, .panel dt, .score p, .biography p { font-size: 0.7rem; }
  .headcount dt { white-space: normal; }
}

/* On an upright phone, someone's card has a row to itself. */
@media (width <= 420px) {
  .top { display: grid; grid-template-columns: 1fr auto; justify-items: start; }
  .side { display: contents; }
  .top .panel { padding-inline: 0.45rem; }
  .top dl { gap: 0.4rem; }
  .score dt { white-space: normal; }
  .biography { grid-column: span 2; justify-self: end; }
}

/* ---- Along the bottom: the toolbar and the hint */

.foot { position: fixed; inset: auto 0.6rem 0.6rem; display: flex; flex-direction: column; gap: 0.3rem; pointer-events: none; }
.bottom { display: flex; flex-wrap: wrap-reverse; justify-content: space-between; align-items: flex-start; gap: 0.3rem; }
.hint { margin: 0; padding: 0.3rem 0.8rem; font-size: 0.85rem; }
.purse { display: flex; align-items: center; gap: 0.35rem; padding: 0 0.5rem; font-weight: 700; white-space: nowrap; color: var(--gold); }
.toolbar { display: flex; align-items: center; gap: 0.1rem; padding: 0.3rem; font-size: 0.875rem; }
.toolbar button { min-width: var(--control-height); color: var(--paper); }
.toolbar button[aria-pressed="true"] { color: var(--ink); background: var(--paper); }

/* A finger gets taller buttons, and the toolbar has to stay below the districts' labels. */
@media (pointer: coarse) {
  .toolbar { padding: 0.1rem; }
}

/* The hint goes beside the toolbar. Above it, it would cover the labels, or crowd a sideways phone. */
@media (width >= 900px) or (height <= 480px) {
  .bottom { flex-wrap: nowrap; align-items: flex-end; }
  .toolbar { flex: none; }
  .hint { line-height: 1.2; }
}

/* In a narrower window, the hint goes up beside the zoom buttons, which are 6.5rem wide together. */
@media (640px < width < 900px) and (height > 480px) {
  .hint { --room-for-zoom-buttons: 7rem; max-width: calc(100% - var(--room-for-zoom-buttons)); }
}

@media (width <= 640px) or (height <= 480px) {
  .hint { font-size: 0.7rem; }
}

/* On an upright phone, the buttons share the toolbar's width. */
@media (width <= 420px) {
  .toolbar { width: 100%; }
  .toolbar button { flex: 1; min-width: 0; padding: 0; }
  .purse { flex-direction: column; gap: 0; padding: 0 0.3rem; font-size: 0.75rem; line-height: 1.2; }
}

/* ---- The plan, while an evening waits */

.plan { --button-height: 1.625rem; position: relative; width: 18.5rem; max-width: 100%; padding-block: 0.45rem; font-size: 0.8rem; line-height: 1.3; }
.plan button { min-height: var(--button-height); font-size: 0.8125rem; }
.plan details { margin: 0; padding: 0; border: 0; }

/* "Start the evening" lies over the end of the heading's row, and its words make it about 7.5rem wide. */
.plan summary { --room-for-start: 8.5rem; width: calc(100% - var(--room-for-start)); min-height: calc(var(--button-height) + 0.2rem); margin: 0; padding: 0; }
.plan summary::after { opacity: 1; color: var(--paper); border-color: var(--paper); }
.plan summary b { font: italic 600 1rem/1.2 Georgia, serif; }
.plan summary small { display: block; font-size: 0.75rem; font-weight: 400; color: var(--gold); }
.plan .primary { position: absolute; top: 0.65rem; right: 0.65rem; }
.plan .switch { width: 100%; margin-top: 0.3rem; }
.plan details:not([open]) ~ .switch { display: none; }
.plan p, .plan ul { margin: 0.25rem 0 0; padding: 0; }
.plan ul { display: flex; justify-content: space-between; list-style: none; }
.plan li { display: flex; align-items: center; gap: 0 0.2rem; margin: 0; white-space: nowrap; }
.plan .stars { font-size: 0.7rem; }
.targets .stars > :not(.earned) { display: none; }
.week li { flex: 1; flex-direction: column; padding-block: 0.1rem; border-radius: 0.4rem; font-size: 0.7rem; }
.week li[aria-current="true"] { font-weight: 700; background: #ffffff20; }
.week abbr { text-decoration: none; }

@media (pointer: coarse) {
  .plan { --button-height: 2.25rem; }
}

/* On a sideways phone the plan is as high up as the score and someone's card, so it goes beside them. */
@media (height <= 480px) {
  /* The room is for this narrower card and for the score, whose words make it about 12rem wide. */
  .plan { --room-for-side: 14rem; width: min(22rem, 100% - var(--room-for-side)); padding: 0.3rem 0.65rem; font-size: 0.7rem; }
  main:has(.plan) .biography { width: 11.5rem; }

  .plan summary { min-height: var(--button-height); }
  .plan summary small { display: inline; }
  .plan .primary { top: 0.3rem; }

  /* The button for another go lies over the end of the week's row, to save a row of its own. */
  .plan { --switch-width: 8rem; }
  .plan .switch { position: absolute; right: 0.65rem; bottom: 0.3rem; width: var(--switch-width); padding-inline: 0; font-size: 0.7rem; }
  .plan .week { min-height: var(--button-height); margin-right: calc(var(--switch-width) + 0.3rem); }
  .week .stars { font-size: 0.55rem; }
}

/* ---- The verdict, "Everyone's home" */

.verdict { align-self: center; padding: 1rem 1.6rem; text-align: center; }
.verdict h2 { font-size: 1.6rem; color: var(--gold); }
.verdict p { margin: 0.2rem 0 0; }
.verdict .stars { margin-top: 0.2rem; font-size: 1.4rem; }
.verdict .won { font-weight: 700; color: var(--gold); }

/* Where there's room, it's lifted above the zoom buttons and the lowest labels. */
@media (width > 640px) and (height >= 640px) {
  .verdict { margin-bottom: 3rem; }
}

/* In a low window it can't go below someone's card, so it goes beside it. */
@media (width >= 568px) and (height < 640px) {
  main:has(.biography) .verdict { align-self: start; max-width: calc(100% - var(--card-width) - var(--panel-gap)); }
}

/* On a phone it shrinks to fit between the top panels and the hint. */
@media (width <= 640px) or (height <= 480px) {
  .verdict { padding: 0.5rem 1rem; font-size: 0.85rem; }
  .verdict h2, .verdict .stars { font-size: 1.1rem; }
}

@media (height <= 480px) {
  .verdict { font-size: 0.75rem; line-height: 1.2; }
  .verdict h2 { display: inline; margin-right: 0.5rem; }
}

@media (width <= 420px) {
  .verdict { font-size: 0.8rem; line-height: 1.25; }
}
