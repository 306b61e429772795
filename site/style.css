@import "stet/look";

@palette { color: #ff8f70 }

.underwater { position: fixed; inset: 0; z-index: -1; width: 100%; height: 100% }
