/* What's in it is laid out from its size, so that mustn't change its size. */
.measured { flex: 1; contain: size }
