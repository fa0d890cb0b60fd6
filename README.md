# Tortoise Crossing

A terminal game: work the gates and signals where tortoises cross a railroad.
