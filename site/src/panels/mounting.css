button { width: 100%; margin-top: 0.4rem; }
input { font-variant-numeric: tabular-nums; text-align: right; }
input::placeholder { opacity: 0.5; }
.muted { display: block; margin-top: 0.3rem; font-size: 0.72rem; }
