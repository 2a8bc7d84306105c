at line 9
  base
    knight: strength = 3, color = white
  layer boosts
    rage
      knight: strength 3 -> 6
    dye
      knight: color white -> red
    banner
      waited for dye, which would change whether it applies to knight
      knight: strength 6 -> 7
  result
    knight: strength = 7, color = red
at line 12
  base
    knight: strength = 3, color = white
  layer boosts
    rage
      knight: strength 3 -> 6
    banner
      changes nothing
  result
    knight: strength = 6, color = white
