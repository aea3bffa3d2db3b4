// Breaks a stream of grouped rows into printed pages.
