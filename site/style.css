@import "stet/look";

@palette { color: #ffb347 }

body { background: #0d1030 }
.first-person { position: fixed; inset: 0; width: 100%; height: 100% }
