Sam and the Fish

Sam has a red ship. The ship is in the pond.

"I wish I had a fish," said Sam.

Splash! A big fish jumps up. It lands on the ship, and it has a cake!

"Hush," said the fish. "This is my lunch."
--- soundout ---
lesson: 10
