layer A-WALL color=white weight=0.50
layer A-WALL-D color=yellow linetype=dashed weight=0.50
layer A-DOOR color=green
layer A-ANNO color=cyan
review REVISAR color=magenta
suffixes -A -B

rule layer=PAREDES*,DIVISÓRIAS* -> A-WALL
rule symbol=PORTA* kind!=text -> A-DOOR
rule kind=text -> A-ANNO

status layer=*-DEMOLIR -> -D
status layer=*-NOVAS -> -N
