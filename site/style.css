@import "stet/look";
@import "./styles/layout.css";
@import "./styles/panels.css";
@import "./styles/plan.css";

@palette { color: #2f7046; gray: warm }

:root {
  --font-size: 15px;
  --font-heading: "Iowan Old Style", "Palatino Linotype", Palatino, Georgia, serif;
  --paper: light-dark(#f8f5ee, #191816);

  /* The plan keeps these colors in dark mode too, since it's a picture of a patio by day. */
  --roll: #2f8fd0;
  --reverse: #e08a00;
  --leaf: #5aa845;
  --out-of-reach: #c0392b;
  --ink: #26221d;
}
