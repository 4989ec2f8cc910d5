@import "stet/look";

@palette { color: #e9b44c; gray: warm }

:root {
  --font-heading: "Iowan Old Style", "Palatino Linotype", Palatino, Georgia, serif;
  --honey: #e9b44c;
  --moss: #a9d98a;
  --rust: #ff9370;
}

body { background: #150e0a }
