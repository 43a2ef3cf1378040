# pitmanyor
Draws from an open-ended set of categories, in which popular ones grow and new ones keep appearing.
