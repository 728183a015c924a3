@import "stet/look";

@palette { color: #e9a93a; gray: warm }

/* The page is a dark desk with lit paper on it. The original is blue, and the apprentice's is red. */
:root {
  --font-heading: "Iowan Old Style", "Palatino Linotype", Georgia, "Liberation Serif", serif;
  --radius: 8px;
  --paper: #fbf6e9;
  --paper-shade: #efe6d0;
  --rule: #d6cab0;
  --graphite: #3b362f;
  --faint: #71685a;
  --blue: #1f5fae;
  --red: #cc3524;
  --green: #23754a;
}

h1, h2, h3, p { margin: 0 }
h2, h3 { font-family: var(--font-heading) }

.app { max-width: 1380px; margin: 0 auto; padding: 0 20px 24px }

.masthead { display: flex; flex-wrap: wrap; align-items: center; gap: 0 20px; padding: 8px 0 14px }
.masthead hgroup { display: flex; flex: 1 0 auto; align-items: baseline; gap: 12px }
.masthead h1 { font-size: 1.7rem; color: var(--paper) }
.masthead p { margin: 0; white-space: nowrap }

/* These may hold a studio shot's title, which needn't have a space in it. */
.brief, .alert, dialog.confirm { overflow-wrap: anywhere }

[role="tabpanel"] { margin: 0; padding: 0 }

.paper {
  color: var(--graphite);
  background: var(--paper);
  border-radius: 6px;
  box-shadow: 0 0 60px #ffe2a018;
}

.editor { padding: 8px 14px 0 }
.editor > header { display: flex; flex-wrap: wrap; align-items: baseline; gap: 0 10px }
.editor h3 { font-size: 1.1rem }
.editor > header p { font-size: 0.82rem; color: var(--faint) }

.eyebrow {
  font: 600 0.72rem/1.4 var(--font-sans);
  letter-spacing: 0.09em;
  text-transform: uppercase;
  color: var(--muted-foreground);
}

@media (max-width: 640px) {
  .app { padding-inline: 10px }
  .masthead { display: grid; grid-template-columns: minmax(0, 1fr) auto; gap: 0 }
  .masthead [role="tablist"] { grid-area: 2 / 1 / 3 / 3; justify-content: space-between; gap: 6px }
  .masthead [role="tab"] { font-size: min(1em, 3.9vw) }
  .masthead p { font-size: 0.8rem; white-space: normal }
}
