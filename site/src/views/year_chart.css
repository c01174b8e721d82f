.sky { fill: var(--activity); }
text { font-size: 12px; text-anchor: middle; }
.hour { text-anchor: end; }
text.season { fill: #fff; font-weight: 600; }
line { stroke: #ffffff14; }
line.season { stroke: #ffffff50; }
.time-up { fill: var(--target); opacity: 0.2; }
.is-up { --activity: #5a4428; }
