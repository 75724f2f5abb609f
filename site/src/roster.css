.roster { display: grid; grid-template-columns: repeat(10, minmax(0, 1fr)); gap: 0.4rem; margin: 0; padding: 0; list-style: none; }
li { margin: 0; min-width: 0; }
.vacancy { border: 2px dashed #e0d5bd; border-radius: 12px; }

button { display: grid; grid-template-columns: minmax(0, 1fr); gap: 0; justify-items: center; width: 100%; padding: 0.2rem 0.3rem 0.45rem; border-radius: 12px; background: var(--sheet); box-shadow: var(--lifted); line-height: 1.25; }
button:hover { background: white; }
button[aria-pressed=true] { background: white; box-shadow: 0 0 0 2px var(--primary); }
b { max-width: 100%; overflow: hidden; text-overflow: ellipsis; white-space: nowrap; font-size: 0.85rem; }

.word { font-size: 0.75rem; font-weight: 600; }
.is-ready { color: #2c7340; }
.is-soggy { color: #1f62b3; }
.is-hungry { color: #b0480f; }
.is-drying { color: #8a6400; }

@media (max-width: 44rem) {
  .roster { grid-template-columns: repeat(5, minmax(0, 1fr)); }
}
