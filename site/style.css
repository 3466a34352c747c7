@import "stet/look";
@import "./styles/forms.css";
@import "./styles/frame.css";
@import "./styles/overview.css";
@import "./styles/panels.css";
@import "./styles/sheet.css";
@import "./styles/narrow.css";

@palette { color: #e9dfc7; gray: neutral; buttons: ink }

:root {
  --radius: 6px;
  --font-script: "Courier Prime", "Courier New", "Liberation Mono", monospace;
  --paper: #fbf8ef;
}

/* Red, amber and green always mean coverage, so no card's ink is one of them. */
.unseen { --tone: light-dark(#b3261e, #ff7a6e); --wash: #fbe2da }
.one-place { --tone: light-dark(#855400, #f2b94b); --wash: #fbf0cf }
.safe { --tone: light-dark(#3d7045, #6fbf86); --wash: var(--paper) }
.not-shot { --tone: light-dark(#6b675f, #a3a09a); --wash: var(--paper) }

.ink-0 { --ink: light-dark(#1f56c4, #86aeff) }
.ink-1 { --ink: light-dark(#8a35b8, #d29bf5) }
.ink-2 { --ink: light-dark(#08758a, #5fd0e2) }
.ink-3 { --ink: light-dark(#b82a7c, #f794c8) }
.ink-4 { --ink: light-dark(#364152, #c0cad9) }
.ink-5 { --ink: light-dark(#74502f, #d2b08c) }
.lost, .wiped { --ink: light-dark(#736f67, #98958f) }
