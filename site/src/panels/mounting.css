button { width: 100%; margin-top: 0.4rem; }
