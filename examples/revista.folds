# A stapled booklet: a 4-page cover around a 16-page section.
pages 19
blanks before 19    # Keep the back cover last.
color 1, 10-11

fold folio  = left over
fold octavo = right over, top over, left over

section capa  = folio
section miolo = octavo

bind nest(capa, miolo)
trim top, right, bottom
