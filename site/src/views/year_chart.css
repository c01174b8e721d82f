.sky { fill: var(--activity); }
text { font-size: 12px; text-anchor: middle; }
.hour { text-anchor: end; }
text.season { fill: #fff; font-weight: 600; }
line { stroke: #ffffff14; }
line.season { stroke: #ffffff50; }
.time-up { fill: var(--target); opacity: 0.2; }
.is-up { --activity: #5a4428; }

.shade-0 { --activity: #f5ad42; }
.shade-1 { --activity: #54c7bd; }
.shade-2 { --activity: #ff8fa8; }
.shade-3 { --activity: #b4e06a; }
.shade-4 { --activity: #c4a3ff; }
.shade-5 { --activity: #7fc4ff; }
.shade-6 { --activity: #f4f0e0; }
.shade-7 { --activity: #ff7b4d; }
