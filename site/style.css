@import "stet/look";

@palette { color: #7c6cf6; gray: cool }

:root { --font-size: 14px; --spacing: 3.5px; --pin: #f5bf4f }

h2 { margin: 0; font-size: 1rem }

dialog.large { width: min(62rem, 100vw - 1.5rem); max-width: none }
dialog > header { display: flex; align-items: center; justify-content: space-between }
