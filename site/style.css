@import "stet/look";

@palette { color: #14688f; gray: warm }

/* Patterns don't paint if the drawing that defines them has `display: none`. */
.definitions { position: absolute; width: 0; height: 0 }

.small-dialog { width: 26rem }
.small-dialog form p { margin: 0 }
.small-dialog .stack { --gap: 0.5rem }
.mistake { flex-wrap: wrap; justify-content: space-between; width: 100% }
.mistake small { color: var(--muted-foreground) }
.guide { width: 30rem }
.guide li + li { margin-top: 0.4rem }

.app { max-width: 110rem; margin-inline: auto; padding: 0 1.25rem 2rem }
.app > header { display: flex; flex-wrap: wrap; align-items: center; gap: 0.4rem; padding-block: 0.6rem 0.8rem }
.app .actions { display: flex; gap: 0.15rem; margin-left: auto }
.borehole span { max-width: min(16rem, 36vw); overflow: hidden; text-overflow: ellipsis; white-space: nowrap }
.app h1 { display: flex; align-items: center; gap: 0.5rem; margin: 0 0.75rem 0 0; font-size: 1.2rem }

/* The log is as wide as it can be while all of it stays in the window. */
.app > main {
  display: grid;
  grid-template-columns: minmax(0, 1fr) clamp(22rem, (100dvh - 5rem) * 440 / 720, 35%);
  align-items: start;
  gap: 1.25rem;
}

.bench { display: grid; grid-template-columns: minmax(0, 1fr); gap: 0.5rem }
.tray-bar { display: flex; flex-wrap: wrap-reverse; align-items: center; gap: 0.25rem 1rem }
.bench [role="tabpanel"] { margin: 0; padding: 0 }

.log {
  position: sticky;
  top: 1rem;
  grid-area: 1 / 2 / span 2;
  overflow: hidden;
  border: 1px solid var(--border);
  border-radius: 0.6rem;
}

#chart { display: block; width: 100%; font-family: var(--font-sans) }
#well { width: min(100%, 28rem); border: 1px solid var(--border); border-radius: 0.6rem; font-family: var(--font-sans) }
#chart .paper, #well .paper { fill: var(--card) }

@media screen and (width < 77rem) {
  .app > main { grid-template-columns: minmax(0, 1fr) 20rem }
}

@media screen and (width < 68rem) {
  .app { padding-inline: 0.75rem }
  .app > main { grid-template-columns: minmax(0, 1fr) }
  .log { position: relative; top: 0; grid-area: auto; justify-self: center; width: min(100%, 34rem) }
}

@media screen and (width < 40rem) {
  .app > header { gap: 0.3rem 0 }
  .app h1 { width: 100% }
  .app > header .ghost { padding-inline: 0.5rem }
}

/* A printed report has the log, and then the findings, which end with any design. */
@media print {
  .app > header, .bench, #links { display: none }
  .app > main { display: block }
  .log { position: static; width: 13.5cm; margin: 0 auto 1cm; break-inside: avoid }
  #well { width: 10cm }
}
