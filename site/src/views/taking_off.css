fieldset { grid-template-columns: repeat(auto-fit, minmax(7.5rem, 1fr)); }
fieldset label { min-height: 2rem; align-items: center; }
textarea { min-height: 3.25rem; }
footer { scroll-margin: 1rem; }
