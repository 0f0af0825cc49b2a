@import "stet/look";

@palette { color: #a63d2f; gray: warm }

:root {
  --font-heading: "Iowan Old Style", "Palatino Linotype", Palatino, Georgia, serif;
  --font-size: 15px;
  --radius: 6px;

  --paper: #faf4e6;
  --plaster: #efe2c6;
  --floorboards: #e2cda4;
  --oak: #8a5a33;
  --dark-oak: #53351f;
  --ink: #33261c;
  --faint-ink: #69563f;
  --rule: #d9c7a3;
  --cream: #fbf1d9;
  --alarm: #a63d2f;
  --gain: #3c6b35;
}

/* The focus is scrolled clear of the top bar, and of the orders along the foot of the window. */
main :focus { scroll-margin-top: var(--top-bar-pinned-height) }
#orders ~ * :focus { scroll-margin-bottom: min(15rem, 50dvh) }
@media (max-width: 620px) { #orders ~ * :focus { scroll-margin-bottom: min(19rem, 50dvh) } }

body {
  background: var(--paper);
  font-variant-numeric: tabular-nums;
}

/* They hang below the top bar. In the bottom corner they would cover a knitter's buttons. */
.toasts { --toasts-inset: var(--top-bar-height) 1rem auto auto }

/* In a short window they're wide and shallow, so as to stop short of the orders. */
@media (height < 568px) {
  .toasts { width: min(40rem, 100vw - 2rem) }
  .toast { padding-block: 4px; font-size: 0.85rem }
}

h1, h2, h3 { margin: 0; font-family: var(--font-heading) }
.confirm h2 { margin-bottom: 16px }

/* A button that spends money is green, or dashed when it's refused. */
button.spend { border: 1px solid var(--spend-edge, transparent); background: var(--gain); color: white; font-size: 0.8rem }
button.spend:hover { background: #2d5528 }
button.spend:is(:disabled, [aria-disabled="true"]) { border: 1px dashed #b8a582; background: none; color: var(--faint-ink); opacity: 1 }

.yarn-madder { --yarn: #c2493a; --dark-yarn: #7e2a20 }
.yarn-indigo { --yarn: #41679f; --dark-yarn: #253d66 }
.yarn-mustard { --yarn: #dba531; --dark-yarn: #8f6612 }
.yarn-moss { --yarn: #66904c; --dark-yarn: #3a5a2a }
.yarn-heather { --yarn: #95629a; --dark-yarn: #5c3862 }

@media (prefers-reduced-motion: reduce) {
  *, *::before, *::after { animation: none !important; transition: none !important }
}
