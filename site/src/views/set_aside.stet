// Tells the player what was saved and couldn't be read.
