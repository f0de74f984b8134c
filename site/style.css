@import "stet/look";

@palette { color: #23683f; gray: warm }

body { background: #c48a70 }
.portrait { width: 310px; aspect-ratio: 1; display: inline-block }
.stage { width: 700px; height: 700px }
