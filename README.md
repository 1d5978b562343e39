# bigtree

Prints an outline of any folder that fits in a given number of lines.
