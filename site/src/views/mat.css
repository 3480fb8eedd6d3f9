.fine { fill: none; stroke: #ffffff1c; stroke-width: 0.14; }
.border, line { stroke: #ffffff38; stroke-width: 0.1; }
.center-line { stroke: #f7e08a99; stroke-dasharray: 2 0.5 0.3 0.5; }
text { fill: #b5d3ca; font-size: 1.25px; text-anchor: middle; }
