body { font: 16px/1.45 system-ui, sans-serif; color: #1f2933; max-width: 56rem; margin: 0 auto; padding: 0 1rem 3rem; }
a { color: #1d4ed8; }
h2 { margin: 2rem 0 0.5rem; }
nav { display: flex; justify-content: space-between; align-items: center; padding: 0.5rem 0; border-bottom: 1px solid #d5dae0; }
form { display: flex; flex-wrap: wrap; align-items: end; gap: 0.5rem 0.75rem; margin: 0.75rem 0; }
nav form, td form { margin: 0; }
label { display: flex; flex-direction: column; font-size: 0.85rem; }
input, select, button { font: inherit; font-size: 1rem; padding: 0.3rem 0.5rem; }
table { border-collapse: collapse; width: 100%; }
th, td { text-align: left; padding: 0.35rem 0.6rem; border-bottom: 1px solid #e4e7eb; overflow-wrap: anywhere; }
.hint { color: #52606d; }
.flagged { color: #c81e1e; }
.clear { color: #047857; }
input[type="number"] { width: 6rem; }
