@import "stet/look";

@palette { color: #b8372b; gray: warm }

:root {
  --font-heading: "Iowan Old Style", "Palatino Linotype", Palatino, Georgia, "Liberation Serif", serif;
  --radius: 10px;
}

/* A station's color is on its roof, its passengers and its line of the ticket. */
.alder { --station: #2f6fc4 }
.bramble { --station: #c2357a }
.clover { --station: #d9730d }
.damson { --station: #6b46b8 }
