@import "stet/look";

@palette { color: #4aa8d8; gray: cool; buttons: ink }

/* The page is always dark, as an editing suite is, so that the footage is the brightest thing. */
:root {
  --font-heading: "Iowan Old Style", "Palatino Linotype", Palatino, Georgia, serif;
  --cleared: #4fd1a1;
  --if-muted: #f2c14e;
  --blocked: #ff8378;
  --if-muted-pattern: repeating-linear-gradient(90deg, var(--if-muted) 0 4px, #9c7b2c 4px 6px);
  --blocked-pattern: repeating-linear-gradient(135deg, #a8453f 0 3px, #4d2528 3px 7px);
}

h1, h2, h3, p { margin: 0 }
h1, h2 { font-family: var(--font-heading) }
h1 { font-size: clamp(1.6rem, 3vw, 2.2rem); font-weight: 500; line-height: 1.15 }
h2 { font-size: 1.45rem; font-weight: 500 }
h3 { font-weight: 500 }
fieldset { display: grid; gap: .45rem; min-width: 0 }

.app {
  display: grid;
  grid-template: "masthead masthead" auto "search main" 1fr / 21rem minmax(0, 1fr);
  min-height: 100dvh;
}

.masthead {
  grid-area: masthead;
  display: flex;
  flex-wrap: wrap;
  align-items: center;
  gap: .5rem 1.25rem;
  padding: .7rem 1.25rem;
  border-bottom: 1px solid var(--border);
  background: var(--sidebar);
}

.masthead .row { margin-left: auto }
.wordmark { font: 1.35rem var(--font-heading) }

.lamp {
  padding: .2em .5em;
  border-radius: 5px;
  background: #d0342c;
  box-shadow: 0 0 16px #ff453a88;
  color: white;
  font: 700 .85rem var(--font-sans);
  letter-spacing: .1em;
  text-transform: uppercase;
  vertical-align: .15em;
}

.search { grid-area: search; border-right: 1px solid var(--border); background: var(--sidebar) }
.unfold { display: none }
.search > div { position: sticky; top: 0; max-height: 100dvh; padding: 1.25rem; overflow-y: auto }

main {
  container-type: inline-size;
  grid-area: main;
  display: grid;
  grid-template-columns: minmax(0, 1fr);
  align-content: start;
  gap: 1.6rem;
  width: 100%;
  max-width: 74rem;
  margin-inline: auto;
  padding: 1.6rem 2rem 4rem;
}

/* A reference or a licensor is typed by hand, and may be of any length. */
:is(.blockers, .standing, .letter, .toast, .wrap) { overflow-wrap: anywhere }

/* The notice of a changed search can be long, so its buttons go under it. */
.toast[data-kind="warning"] { flex-wrap: wrap; justify-content: end }
.toast[data-kind="warning"] > span { flex-basis: 100% }

.lead { display: grid; justify-items: start; gap: .5rem }
.purpose { color: var(--muted-foreground) }
.lead h1:focus { outline: none }
.back { display: flex; align-items: center; gap: .3rem; text-decoration: none }

@media (width < 56rem) {
  .app { grid-template: "masthead" auto "search" auto "main" 1fr / minmax(0, 1fr) }
  .masthead { padding-inline: 1rem }
  .search { padding: .6rem 1rem; border-right: 0; border-bottom: 1px solid var(--border) }
  .search > div { position: static; max-height: none; padding: 1rem 0 .5rem; overflow: visible }
  .search:not(.open) > div { display: none }
  .unfold { display: flex; width: 100% }
  main { padding: 1.25rem 1rem 3rem }
}
