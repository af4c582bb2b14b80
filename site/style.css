@import "stet/look";

@palette { color: #ff8a6b }

#sea, #porthole { position: fixed; inset: 0; width: 100%; height: 100% }
