input { font-variant-numeric: tabular-nums; text-align: right; }
input::placeholder { opacity: 0.5; }
