/* In a short window the sheet narrows, so that the stage and the holds can be seen together. */
.desk {
  --sheet-width: max(660px, (100vh - 400px) * 2.4);
  display: grid;
  justify-content: center;
  grid-template: "shots sheet brief" auto "shots sheet notes" 1fr / 132px minmax(0, var(--sheet-width)) 310px;
  gap: 14px 20px;
  align-items: start;
}

.sheet { grid-area: sheet; position: relative }
.notes { grid-area: notes; display: grid; gap: 18px }
.brief { grid-area: brief; display: grid; gap: 4px }
.brief h2 { font-size: 1.6rem }
.brief [dir] { white-space: pre-wrap }
.brief button { justify-self: start; margin-top: 4px }

@media (max-width: 1180px) {
  .desk { grid-template: "shots shots" auto "sheet brief" auto "sheet notes" 1fr / minmax(0, 1fr) 290px }
}

@media (max-width: 900px) {
  .desk { grid-template: "shots" "brief" "sheet" "notes" / minmax(0, 1fr) }
}
