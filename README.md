# benchtree

A full-screen terminal editor for nesting bench checks into a diagnosis guide.
