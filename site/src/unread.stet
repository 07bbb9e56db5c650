// The text of a saved board that couldn't be read.
