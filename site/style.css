@import "stet/look";

@palette { color: #ffc933; gray: warm }

canvas { display: block; width: 880px; height: 520px }
