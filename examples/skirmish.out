at line 21
  base
    king: strength = 2, armor = 4, color = white, skills = (none)
    dragon: strength = 6, armor = 3, color = red, skills = flying
    pawn: strength = 1, armor = 1, color = white, skills = (none)
  layer colors
    sunset
      is in a loop with frost, so they go oldest first
      king: color white -> red
      pawn: color white -> red
    frost
      is in a loop with sunset, so they go oldest first
      dragon: color red -> white
      pawn: color red -> white
  layer boosts
    wings
      pawn: skills (none) -> flying
    rally
      waited for wings, which would change what it does to strength
      king: strength 2 -> 4
    squire
      waited for rally, which would change what it does to strength
      pawn: strength 1 -> 4
  layer swaps
    mirror
      dragon: strength 6 -> 3
      dragon: armor 3 -> 6
  result
    king: strength = 4, armor = 4, color = red, skills = (none)
    dragon: strength = 3, armor = 6, color = white, skills = flying
    pawn: strength = 4, armor = 1, color = white, skills = flying
at line 26
  base
    pawn: strength = 1, armor = 2, color = white, skills = (none)
  layer colors
    sunset
      pawn: color white -> red
  layer boosts
    rally
      changes only other pieces
    squire
      waited for rally, which would change what it does to strength
      pawn: strength 1 -> 3
    wings
      changes nothing
  layer swaps
    mirror
      changes only other pieces
  result
    pawn: strength = 3, armor = 2, color = red, skills = (none)
