button { width: 100%; margin-top: 0.4rem; }
input::placeholder { opacity: 0.5; }
.muted { display: block; margin-top: 0.3rem; font-size: 0.72rem; }
