# The room splits in the middle of the final, and later heals.
computers 3
100 post pc1 The final begins
120 post pc3 Ann takes the first round
121 post pc2 Bo calls a timeout
123 split pc1 pc2 | pc3
130 post pc1 Bo takes the second round
500 heal
700 post pc3 Ann wins the final
