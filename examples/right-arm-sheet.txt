Right-arm sectional frame (RAF)

Face the front of the frame.
1. Stand arm RA-100 at your right, with its staples up.
2. Drill 60 1/8 in from the left end of the front rail.
3. Glue a block 3 in from the left end of the front rail.
4. Screw the cleat 8 3/16 in from the left edge of the RA-100.
5. Fit the power supply inside RA-100, with its cord to the left.

Face the back of the frame.
6. Fit the connector 1721.5 mm from the left end of the back rail.
7. Swing its hook clockwise, and tighten its screw clockwise.

Face the front of the upturned frame.
8. Brace the left corner at a right angle.
9. Staple the law label on the left.
10. Check the screws from steps 1 and 6.
