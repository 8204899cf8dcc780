@import "stet/look";

@palette { color: #ffd166; gray: cool }

:root {
  --font-heading: "Iowan Old Style", "Palatino Linotype", Georgia, "Liberation Serif", serif;
}
