body { font: 16px/1.45 system-ui, sans-serif; color: #1f2933; max-width: 76rem; margin: 0 auto; padding: 0 1rem 3rem; }
a { color: #1d4ed8; }
h2 { margin: 2rem 0 0.5rem; }
nav { display: flex; justify-content: space-between; align-items: center; padding: 0.5rem 0; border-bottom: 1px solid #d5dae0; }
form { display: flex; flex-wrap: wrap; align-items: end; gap: 0.5rem 0.75rem; margin: 0.75rem 0; }
nav form, td form { margin: 0; }
label { display: flex; flex-direction: column; font-size: 0.85rem; }
input, select, button { font: inherit; font-size: 1rem; padding: 0.3rem 0.5rem; }
table { border-collapse: collapse; width: 100%; }
th, td { text-align: left; padding: 0.35rem 0.6rem; border-bottom: 1px solid #e4e7eb; overflow-wrap: anywhere; }
.columns { display: flex; flex-wrap: wrap; gap: 0 2rem; }
.columns > section { flex: 3 1 36rem; min-width: 0; }
.columns > aside { flex: 1 1 20rem; min-width: 0; }
.photo { max-width: 100%; max-height: 36rem; }
.warning { position: sticky; top: 0; padding: 0.5rem; background: #fde8e8; }
.hint { color: #52606d; }
.flagged { color: #c81e1e; }
.clear { color: #047857; }
input[type="number"] { width: 6rem; }

figure { margin: 1rem 0; }
figcaption { margin-bottom: 0.25rem; overflow-wrap: anywhere; }
.diagram { display: block; width: 100%; max-width: 48rem; border: 1px solid #d5dae0; }
.diagram .grid { stroke: #e4e7eb; }
.diagram .scale { fill: #616e7c; font-size: 11px; }
.diagram .left { fill: #f5b300; fill-opacity: 0.12; }
.diagram .axis { stroke: #1f2933; stroke-width: 2; stroke-dasharray: 9 6; }
.diagram .jump { stroke: #c81e1e; stroke-width: 3; }
.diagram .move { stroke: #1d4ed8; stroke-width: 2; }
.diagram .walk { stroke: #0a8a4a; stroke-width: 2; }
.diagram .walk-head { fill: #0a8a4a; }
.diagram .mark { fill: #1f2933; }
.diagram .camera { fill: #1d4ed8; }
.diagram .move-end { fill: #fff; stroke: #1d4ed8; stroke-width: 2; }
.diagram .label { font-size: 14px; text-anchor: middle; fill: #1f2933; stroke: #fff; stroke-width: 3; paint-order: stroke; }
