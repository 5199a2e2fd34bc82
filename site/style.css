@import "stet/look";

@palette { color: #ffc857; gray: cool }

/* The fair is always at night, so the page is dark but for the diary's paper. Each view's own rules
   are in a sheet beside it. */
:root {
  --font-heading: "Iowan Old Style", "Palatino Linotype", Palatino, Georgia, serif;
  --radius: 10px;
  --paper: #f8efd8;
  --background: light-dark(var(--paper), #100e26);
  --card: light-dark(var(--paper), #1b1839);
  --popover: light-dark(var(--paper), #1f1b40);
  --secondary: light-dark(var(--paper), #2b2655);
  --muted: light-dark(var(--paper), #26214d);
  --accent: light-dark(var(--paper), #2f2a5c);
  --muted-foreground: light-dark(#66562f, #b4aed6);
  --line: #37325f;
  --bulb: #ffc857;
  --alarm: #ff8577;
  --calm: #7fe0a8;
  --floating-shadow: 0 4px 24px #000000aa;
}

/* Whatever belongs to a cord takes its color from these. --cord-ink is for use on paper. */
.cord-0 { --cord: #ece8f7; --cord-ink: #55506b }
.cord-1 { --cord: #ff7a70; --cord-ink: #b3261c }
.cord-2 { --cord: #62b6ff; --cord-ink: #155fa8 }
.cord-3 { --cord: #6fdc8c; --cord-ink: #17692f }
.cord-4 { --cord: #d9a0ff; --cord-ink: #7a35b0 }

/* A panel beside the diary. */
.notice {
  display: grid;
  gap: 10px;
  padding: 14px 16px;
  border: 1px solid var(--line);
  border-radius: 14px;
  background: var(--card);
}

.notice h2 {
  display: flex;
  gap: 8px;
  align-items: center;
  margin: 0;
  color: var(--bulb);
  font: italic 700 1.2rem var(--font-heading);
}

.notice p { margin: 0 }
.notice[hidden] { display: none }

/* A scroll bar that came and went would move the cards. */
:root { overflow-y: scroll }

/* What's scrolled to, or gets the focus, stops short of the reminder at the foot of the window. */
@media (width < 1040px) {
  :root:has(.desk .reminder) { scroll-padding-bottom: 10rem }
}

/* The look stops forcing colors in a button that's pressed or current, and a browser never forces an
   icon's. The page's own colors would show there, against a theme that they weren't made for. */
@media (forced-colors: active) {
  button:is([aria-pressed="true"], [aria-current="true"]) {
    outline-color: CanvasText !important;
    background: Highlight !important;
    color: HighlightText !important;
  }

  button:is([aria-pressed="true"], [aria-current="true"]) *, svg:not(.scene svg) {
    background: none !important;
    color: inherit !important;
  }
}

@media (prefers-reduced-motion: reduce) {
  *, ::before, ::after { animation: none !important; transition: none !important }
}
