@import "stet/look";

@palette { color: #e9b44c; gray: warm }

:root, .dark {
  --font-heading: "Iowan Old Style", "Palatino Linotype", Palatino, Georgia, serif;
  --font-size: 15px;
  --background: light-dark(#faf5ec, #150e0a);
  --card: light-dark(#ffffff, #211711);
  --border: #3b2b20;
  --secondary: light-dark(#f6efe3, #38281e);
  --honey: #e9b44c;
  --moss: #a9d98a;
  --rust: #ff9370;
}

/* The generations go from cool to warm as their homes grow. */
.generation-1 { color: #7db8f5 }
.generation-2 { color: #62d3c4 }
.generation-3 { color: #a9d98a }
.generation-4 { color: #f0d264 }
.generation-5 { color: #ffa15e }
.generation-6 { color: #f77d9b }

.swatch { width: 0.6rem; height: 0.6rem; border-radius: 50%; background: currentColor }
