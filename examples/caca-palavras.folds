# A stapled word-search booklet: a cover around two sections.
pages 33
recto 30            # The solutions start on a right-hand page.
blanks before 32    # Pages 32 and 33 are the back cover, inside and out.
color 1, 33, 18

fold folio  = left over
fold octavo = right over, top over, left over

section capa = folio
section miolo-1, miolo-2 = octavo

bind nest(capa, miolo-1, miolo-2)
trim top, right, bottom
