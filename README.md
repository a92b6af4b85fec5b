# Tiles Around a Corner

A command that finds which tile corners can meet in a full turn, and solves for the proportions of shapes that a repeating floor would need.
