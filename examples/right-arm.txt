{hand right}
{pair LA-100 | RA-100}
{width LA-100 = 9 1/4 in}
{width front rail = 72 1/2 in}
{width back rail = 1841.5 mm}
{Right}-arm sectional frame ({RAF})

{facing front}
{step arm}. Stand arm {part RA-100} at your {right}, with its staples {up}.
{step}. Drill {60 1/8 in from the fixed left end of the front rail}.
{step}. Glue a block {3 in from the left end of the front rail}.
{step}. Screw the cleat {8 3/16 in from the fixed left edge of the RA-100}.
{only right}
{step}. Fit the power supply inside RA-100, with its cord to the left.
{end only}

{facing back}
{step connector}. Fit the connector {1721.5 mm from the fixed sofa right end of the back rail}.
{step}. Swing its hook {clockwise}, and tighten its screw {fixed clockwise}.

{facing upturned}
{step}. Brace the {sofa right} corner at a {fixed right angle}.
{step}. Staple the law label on the {fixed sofa right}.
{step}. Check the screws from steps {see arm} and {see connector}.
