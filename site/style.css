@import "stet/look";
@import "./styles/layout.css";
@import "./styles/panels.css";
@import "./styles/plan.css";

@palette { color: #2f7046; gray: warm }

:root {
  --font-size: 15px;
  --font-heading: "Iowan Old Style", "Palatino Linotype", Palatino, Georgia, serif;
  --paper: light-dark(#f8f5ee, #191816);

  /* The plan keeps its colors in dark mode, since it's a picture of a patio by day. */
  --leaf: #5aa845;
  --ink: #26221d;
}
