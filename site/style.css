@import "stet/look";

@palette { color: #0b6e6a; gray: warm }

:root {
  --radius: 10px;
  --font-size: 15px;

  /* The seasons have the same colors wherever they're shown. */
  --wet: light-dark(#2469b3, #7fb5f0);
  --dry: light-dark(#a35f08, #eab565);
}

h1 { font-size: 1.9rem }
h2 { font-size: 1.25rem }

dialog.form-dialog { width: min(32rem, 100vw - 1.5rem) }
.pair { display: grid; grid-template-columns: repeat(auto-fit, minmax(8.4rem, 1fr)); align-items: start; gap: 1rem 0.75rem }
.field { display: grid; gap: 0.25rem }
.field .field-error { margin: 0 }
form footer .remove { margin-inline-end: auto }
