layer 0 color=white linetype=continuous weight=default
layer A-WALL color=white linetype=continuous weight=0.50
layer A-WALL-N color=white linetype=continuous weight=0.50
layer A-WALL-N-A color=white linetype=continuous weight=0.50
layer A-WALL-D color=yellow linetype=dashed weight=0.50
layer A-DOOR color=green linetype=continuous weight=default
layer A-DOOR-D color=green linetype=continuous weight=default
layer A-ANNO color=cyan linetype=continuous weight=default
layer A-ANNO-D color=cyan linetype=continuous weight=default
layer REVISAR color=magenta linetype=continuous weight=default
layer REVISAR-A color=magenta linetype=continuous weight=default

symbol MAÇANETA
  object 1 circle layer=0 color=byblock linetype=byblock : 70,5 r=2
end

symbol PORTA
  object 1 arc layer=0 : 0,0 r=80 from 0 to 90
  insert 2 MAÇANETA layer=0 : at 0,0
  object 3 text layer=A-ANNO : 40,40 "P1"
end

symbol PORTA_2
  object 1 arc layer=0 color=byblock linetype=byblock : 0,0 r=80 from 0 to 90
  insert 2 MAÇANETA layer=0 color=byblock linetype=byblock : at 0,0
  object 3 text layer=A-ANNO-D : 40,40 "P1"
end

object 10 line layer=A-WALL : 0,0 600,0
object 11 line layer=A-WALL weight=0.25 : 200,0 200,400
object 12 line layer=A-WALL-D : 400,0 400,400
insert 13 PORTA layer=A-DOOR : at 200,100
insert 14 PORTA_2 layer=A-DOOR-D color=yellow linetype=dashed : at 400,100 rotate 180
object 15 text layer=A-ANNO : 100,200 "Cozinha"
object 16 text layer=REVISAR color=white weight=0.50 : 300,-20 "Parede estrutural"
object 17 spline layer=REVISAR-A : 0,0 50,80 120,30
object 18 line layer=A-WALL-N : 500,0 500,400
object 19 line layer=A-WALL-N-A weight=0.25 : 500,200 600,200

sheet "Planta nova" hides=A-WALL-D,A-DOOR-D,A-ANNO-D,REVISAR-A
sheet Demolição hides=A-WALL-N-A,REVISAR-A
