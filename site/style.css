@import "stet/look";

@palette { color: #c8452f; gray: warm }

:root {
  --radius: 12px;
  --font-sans: ui-rounded, "SF Pro Rounded", Nunito, "Segoe UI", system-ui, sans-serif;
  --table: light-dark(#f1e8d8, #211d1a);
  --paper: light-dark(#fffdf8, #332e2a);
  --mat: #24564e;
  --lift: 0 1px 2px rgb(40 25 10 / 0.18), 0 4px 10px rgb(40 25 10 / 0.08);
}

body { background: var(--table) }

.game {
  display: grid;
  grid-template-rows: auto minmax(0, 1fr);
  gap: 12px;
  height: 100dvh;
  padding: 14px 24px 18px;
}

.game > main { display: grid; grid-template-columns: minmax(0, 1fr) 320px; gap: 20px }
