.earlier { display: grid; grid-template-columns: minmax(0, 1fr) auto; }
.earlier > :global(*) { height: auto; white-space: normal; }
small { display: block; }
