@import "stet/look";

@palette { color: #ffd25e }

/* The page is always dark, like the shade by a pond. */
.dark {
  color-scheme: dark;
  --background: #0f1e1e;
  --card: #172a29;
  --popover: #1c3231;
  --muted: #223a38;
  --secondary: #223a38;
  --accent: #2b4745;
  --border: #2b4745;
  --font-heading: "Iowan Old Style", Georgia, "DejaVu Serif", serif;
  --font-size: 15px;
  --radius: 10px;
  --ink: #10201f;
  --passage: #7fd4ff;
}

/* Each duckling has one color, for its cap, its lane and its notes. */
.duck-pip { --tint: #ff7d73; }
.duck-otis { --tint: #6fb4ff; }
.duck-mabel { --tint: #c7a0ff; }
.duck-juno { --tint: #ffa23e; }
.duck-fen { --tint: #5fdcc4; }
.duck-biscuit { --tint: #f2ece0; }
.duck-wren { --tint: #ff9ccb; }
.duck-moss { --tint: #a3dc6e; }

/* Forced colors leave drawings alone, and the page may then be white. Mixed with the color of the
   text, a duckling's own color stands out in any theme. */
@media (forced-colors: active) {
  [class*="duck-"] { --forced-tint: color-mix(in srgb, var(--tint) 45%, CanvasText); }
}
