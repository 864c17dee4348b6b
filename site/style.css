@import "stet/look";

@palette { color: #e2b248; gray: warm }

:root {
  --font-heading: "Iowan Old Style", "Palatino Linotype", Palatino, Georgia, "Liberation Serif", serif;
  --radius: 8px;
}

body { background: radial-gradient(120% 700px at 60% 0, #2b211a, #14100d) no-repeat #14100d; }

.workshop {
  display: grid;
  grid-template: "title title" auto "lathe stage" auto "shelf stage" 1fr "map map" auto "logbook logbook" auto / minmax(400px, 460px) minmax(0, 1fr);
  align-items: start;
  gap: 14px;
  max-width: 1360px;
  margin: 0 auto;
  padding: 14px 20px 32px;
  background: none;
}

.workshop > header { grid-area: title; display: flex; flex-wrap: wrap; align-items: baseline; gap: 2px 18px; }
.workshop h1 { margin: 0; font-size: 1.75rem; font-weight: 500; letter-spacing: 0; color: #f3dca4; }
.workshop > header p { margin: 0; color: var(--muted-foreground); }
.tools { display: flex; align-self: center; gap: 2px; margin-left: auto; }

.panel { overflow: hidden; border: 1px solid var(--border); border-radius: 12px; background: #1d1814; }
.lathe { grid-area: lathe; }
.stage { grid-area: stage; }
.shelf { grid-area: shelf; align-self: stretch; }
.map { grid-area: map; }
.logbook { grid-area: logbook; min-width: 0; }
.logbook h2 { margin: 6px 0 8px; font: 500 1.3rem var(--font-heading); color: #f3dca4; }

.help { width: min(34rem, 100% - 2rem); }
.help h2 { outline: none; }
.help li + li { margin-top: 6px; }

@media (max-width: 920px) {
  .workshop {
    grid-template: "title" "stage" "shelf" "lathe" "map" "logbook" / minmax(0, 1fr);
    max-width: 720px;
    padding: 10px 10px 24px;
  }

  .tools { margin-left: -8px; }
}
