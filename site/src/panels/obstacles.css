.obstacles { outline: none; }
.obstacle { margin-bottom: 0.75rem; }
.title { grid-column: 1 / -1; display: flex; align-items: center; gap: 0.3rem; }
.title input { font-weight: 600; }
.row { --gap: 0.4rem; }
.row button { flex: 1; }
