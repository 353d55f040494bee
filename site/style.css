@import "stet/look";

@palette { color: #14688f; gray: warm }

/* Patterns don't paint if the drawing that defines them has `display: none`. */
.definitions { position: absolute; width: 0; height: 0 }

.small-dialog { width: 26rem }
