# A stapled puzzle booklet on real paper: a coated cover around newsprint, whose press tumbles it.
pages 36
color 1, 36

size 135 x 205
allowance 3
paper couche = 330 x 240, gripper 10, thickness 0.12
paper jornal = 660 x 480, gripper 12, thickness 0.07, tumble

fold folio  = left over
fold octavo = right over, top over, left over

section capa = folio on couche
section miolo-1, miolo-2 = octavo on jornal

bind nest(capa, miolo-1, miolo-2)
trim top, right, bottom
