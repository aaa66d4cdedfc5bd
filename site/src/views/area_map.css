.backdrop { opacity: 0.8; pointer-events: none; }
.movable { cursor: grab; }
