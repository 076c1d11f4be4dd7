@import "stet/look";

@palette { color: #7c6cf6; gray: cool }

:root { --font-size: 14px; --spacing: 3.5px }

.app { display: flex; flex-direction: column; height: 100dvh }
