@import "stet/look";

@palette { color: #4a3f86; gray: warm }

canvas { display: block; width: 1000px; aspect-ratio: 1000 / 760 }
