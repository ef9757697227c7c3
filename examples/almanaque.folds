# A glued almanac: two 24-page sections and a single-leaf coupon, inside a cover.
pages 54
verso 28  recto 29  # A giant crossword runs across pages 28 and 29.
color capa back, 28-29

fold folio  = left over
fold single = flat
fold twelvemo = top 1/3 over, bottom under,   # a zigzag in three
                right over, left over

section capa = folio
section cupom = single
section a, b = twelvemo

bind nest(capa, stack(a, b, cupom))
trim top, right, bottom, left
