@import "stet/look";

@palette { color: #e2b248; gray: warm }

#dish { width: 800px; aspect-ratio: 800 / 580; }
