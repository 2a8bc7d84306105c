layers boosts
numbers strength
words color
piece knight: strength = 3, color = white

effect rage in boosts on knight: strength *= 2
effect banner in boosts on color has red: strength += 1
effect dye in boosts on knight: color = red
show

remove effect dye
show
