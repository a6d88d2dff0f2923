@import "stet/look";

@palette { color: #d6336c; gray: warm }

:root {
  --radius: 14px;
  --font-sans: ui-rounded, "SF Pro Rounded", "Nunito", "Varela Round", system-ui, sans-serif;
  --ink: #351431;
  --paper: #fffaf0;
  --gold: #ffd166;
}

/* The page is a stage, with a curtain behind the banner. */
body {
  min-height: 100dvh;
  background:
    radial-gradient(ellipse 75% 65% at 50% 38%, #ff9ec033, transparent),
    repeating-linear-gradient(90deg, #3a0f33, #531648 38px, #3a0f33 84px);
}

main {
  display: grid;
  gap: 14px;
  /* The banner and its controls fit the window together. */
  width: min(100%, max(860px, (100dvh - 290px) * 2.4), 1500px);
  margin: 0 auto;
  padding: 14px 18px;
}

main > header {
  display: flex;
  flex-wrap: wrap;
  gap: 8px 20px;
  align-items: center;
  justify-content: space-between;
  color: var(--paper);
}

h1 { margin: 0; font-size: 1.3rem; font-weight: 800; color: var(--gold) }

.history button { color: var(--paper) }
.history button:hover { background: #ffffff22 }

.paper {
  position: relative;
  border-radius: 8px;
  background: var(--paper);
  box-shadow: 0 14px 40px #0008;
}

.board { display: block; width: 100%; user-select: none; -webkit-user-select: none }
.board path { stroke-linecap: round; stroke-linejoin: round }
.writing { touch-action: none; cursor: crosshair }

.tally {
  position: absolute;
  right: 14px;
  bottom: 8px;
  margin: 0;
  color: #7a5a70;
  font-size: 0.875rem;
  pointer-events: none;
}

.rule { stroke: #e3cfc0; stroke-width: 2 }
.rule.faint { stroke-dasharray: 2 12 }
.invitation { fill: #c4a9ae; font-size: 64px; font-weight: 700; text-anchor: middle }
.skin { stroke-width: 0.45 }
.line { fill: none; stroke: var(--ink); stroke-width: 0.9 }
.wet-ink { fill: none; stroke: var(--ink); stroke-width: 4 }

.controls {
  display: flex;
  flex-wrap: wrap;
  gap: 12px;
  align-items: center;
  padding: 14px 20px;
  border-radius: 18px;
  background: var(--card);
  color: var(--foreground);
}

.hint { flex: 1 1 18rem; margin: 0 }
