@import "stet/look";
@import "./frame.css";
@import "./layouts.css";

@palette { color: #e0a43a; gray: warm }

:root {
  --font-heading: "Iowan Old Style", "Palatino Linotype", Palatino, Georgia, serif;
  --night: #17110f;
  --ink: #2b1a16;
  --parchment: #f3e6cb;
  --faint: #b9a68b;
  --line: #3d2f28;
  --cord: #d42a24;
  --bell: #f6d58a;
  background: var(--night);
}

h1, h2, h3 { font-family: var(--font-heading); letter-spacing: 0 }

/* Each color of gate has a paint, a deep shade for the floor, and a bright one for the dark. */
.gold { --paint: #f2ac0d; --deep: #946100; --bright: #ffc943 }
.jade { --paint: #1fb583; --deep: #08694a; --bright: #55dcae }
.azure { --paint: #3f9bf2; --deep: #15569c; --bright: #7cbcff }
.violet { --paint: #b673ee; --deep: #6a2da0; --bright: #d3a4fb }

@media (prefers-reduced-motion: reduce) {
  *, *::before, *::after { animation-duration: 0s !important; transition-duration: 0s !important }
}
