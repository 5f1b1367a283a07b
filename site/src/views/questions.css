.panel.questions { gap: 0.5rem; overflow-wrap: anywhere; }
form { display: grid; gap: 0.5rem; }
