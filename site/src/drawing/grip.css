.grip { cursor: grab; outline: none; }
.grip:active { cursor: grabbing; }
