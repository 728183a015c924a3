/* As on the desk, the sheet narrows in a short window. */
.draft {
  --sheet-width: max(660px, (100vh - 400px) * 2.4);
  display: grid;
  justify-content: center;
  grid-template: "sheet details" auto "sheet outcome" 1fr / minmax(0, var(--sheet-width)) 310px;
  gap: 14px 20px;
  align-items: start;
}

.sheet { grid-area: sheet }
.details { grid-area: details }
.outcome { grid-area: outcome }
.details, .outcome { display: grid; grid-template-columns: minmax(0, 1fr); gap: 10px }
.size { display: grid; grid-template-columns: 1fr 1fr; gap: 10px }
h2 { font-size: 1.6rem }
textarea { min-height: 0 }

@media (max-width: 900px) {
  .draft { grid-template: "details" "sheet" "outcome" / minmax(0, 1fr) }
}
