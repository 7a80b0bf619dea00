@import "stet/look";

/* The build works out the page's colors from this one. `stet doc PAGE-PARTS.look` has the other settings, and the classes. */
@palette { color: #2a5bd7 }

.red { --line: #ff7059; --line-shade: #b5332b }
.jade { --line: #74e6c0; --line-shade: #218a72 }
