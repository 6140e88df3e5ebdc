# A small renovation, on the firm's own layers.
layer PAREDES color=white weight=0.50
layer DIVISÓRIAS color=white weight=0.25
layer PAREDES-DEMOLIR color=yellow linetype=dashed weight=0.50
layer PAREDES-NOVAS color=white weight=0.50
layer DIVISÓRIAS-NOVAS color=white weight=0.25
layer PORTAS color=green
layer PORTAS-DEMOLIR color=yellow linetype=dashed
layer TEXTOS color=cyan
layer RASCUNHO color=magenta

symbol MAÇANETA
  object 1 circle layer=0 : 70,5 r=2
end

symbol PORTA
  object 1 arc layer=0 : 0,0 r=80 from 0 to 90
  insert 2 MAÇANETA layer=0 : at 0,0
  object 3 text layer=TEXTOS : 40,40 "P1"
end

object 10 line layer=PAREDES : 0,0 600,0
object 11 line layer=DIVISÓRIAS : 200,0 200,400
object 12 line layer=PAREDES-DEMOLIR : 400,0 400,400
insert 13 PORTA layer=PORTAS : at 200,100
insert 14 PORTA layer=PORTAS-DEMOLIR : at 400,100 rotate 180
object 15 text layer=TEXTOS : 100,200 "Cozinha"
object 16 text layer=PAREDES : 300,-20 "Parede estrutural"
object 17 spline layer=RASCUNHO : 0,0 50,80 120,30
object 18 line layer=PAREDES-NOVAS : 500,0 500,400
object 19 line layer=DIVISÓRIAS-NOVAS : 500,200 600,200

sheet "Planta nova" hides=PAREDES-DEMOLIR,PORTAS-DEMOLIR,RASCUNHO
sheet Demolição hides=DIVISÓRIAS-NOVAS,RASCUNHO
