# Colors are settled first, then boosts, and swaps come last.
layers colors, boosts, swaps
numbers strength, armor
words color, skills

piece king: strength = 2, armor = 4, color = white
piece dragon: strength = 6, armor = 3, color = red, skills = flying
piece pawn: strength = 1, armor = 1, color = white

# This is the oldest effect, but its layer is the last.
effect mirror in swaps on dragon: strength = armor, armor = strength

# Each of these would change what the other applies to, so they form a loop.
effect sunset in colors on color has white: color = red
effect frost in colors on color has red and not king: color = white

# The squire copies the king's strength, so it waits for the rally, which waits for the wings.
effect squire in boosts on pawn: strength = king.strength
effect rally in boosts on king: strength += count(skills has flying)
effect wings in boosts on armor <= 1: skills += flying
show

# With more armor the pawn is too heavy for wings, so the rally counts one flier fewer.
base pawn: armor = 2
remove effect frost
show pawn
