button { width: 100%; margin-top: 0.4rem; }
.muted { display: block; margin-top: 0.3rem; font-size: 0.72rem; }
