{pair LA-100 | RA-100}
{width LA-100 = 9 1/4 in}
{width front rail = 72 1/2 in}
{width back rail = 1841.5 mm}
{Left}-arm sectional frame ({LAF})

{facing front}
1. Stand arm {part LA-100} at your {left}, with its staples {up}.
2. Drill {12 3/8 in from the fixed left end of the front rail}.
3. Glue a block {3 in from the right end of the front rail}.
4. Screw the cleat {1 1/16 in from the fixed left edge of the LA-100}.

{facing back}
5. Fit the connector {120 mm from the fixed sofa right end of the back rail}.
6. Swing its hook {counterclockwise}, and tighten its screw {fixed clockwise}.

{facing upturned}
7. Brace the {sofa left} corner at a {fixed right angle}.
8. Staple the law label on the {fixed sofa right}.
