@import "stet/look";

@palette { color: #1f7268; gray: warm }

:root {
  --radius: 10px;
  --font-heading: "Iowan Old Style", "Palatino Linotype", Palatino, Georgia, serif;
  --table: #f5eddc;
  --sheet: #fffdf7;
  --shallows: #dcefea;
  --popover: var(--sheet);
  --card: var(--sheet);
  --groove: #ece4d3;
  --lifted: 0 1px 2px rgb(70 50 20 / 0.14), 0 6px 16px -6px rgb(70 50 20 / 0.22);
}

html, body { background: var(--table); }

/* A name may be wider than a phone, and have no spaces. */
body { overflow-wrap: anywhere; }

h1, h2, h3 { font-family: var(--font-heading); }

.sheet { padding: 1rem; border-radius: 16px; background: var(--sheet); box-shadow: var(--lifted); }

@media (prefers-reduced-motion: reduce) {
  * { animation: none !important; }
}

/* The look gives a chosen button words that suit the theme's highlight, but these tiles set their
   own background. So they have the theme's plain colors, and the highlight goes round them. */
@media (forced-colors: active) {
  button.plain:is([aria-pressed=true], [aria-current]):not(.swatches *) {
    forced-color-adjust: none;
    background: ButtonFace !important;
    color: ButtonText !important;
    box-shadow: 0 0 0 3px Highlight !important;
  }

  :where(button.plain > :not(svg)) { forced-color-adjust: auto; }
}

/* While a craft sheet is open, it's all that's printed. It's made for 184 by 254 mm, which both A4
   and Letter have room for. */
@page craft { margin: 12mm; }

@media print {
  html:has(.craft) { page: craft; }
  html:has(.craft), body:has(.craft) { background: none; }
  body .page:has(.craft) { max-width: none; margin: 0; padding: 0; }
  .page:has(.craft) > :not(:has(.craft)), .page:has(.craft) .toasts, .page .panel:has(.craft) > .title { display: none; }
  .page .panel:has(.craft) { display: block; width: 100%; max-height: none; margin: 0; padding: 0; border: 0; border-radius: 0; overflow: visible; background: none; box-shadow: none; animation: none; transition: none; }
}
