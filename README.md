# opposite-hand

Rewrites marked assembly instructions for the mirror-image product.
