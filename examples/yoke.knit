# Three members change one star in three ways, while none of them can reach the others.
devices aino eero liisa
faults loss 30% repeat 10% delay 3 crash 5%

aino: motif tähti ..x.x.. ..xxx.. xx.x.xx .xx.xx. xx.x.xx ..xxx.. ..x.x..
aino: motif havu x.. .x. x.x .x. x.x .x. x..
aino: blank raita 7x15
aino: place havu in raita at 1,1 as right-twig mirrored
aino: place tähti in raita at 1,5 as middle
aino: place havu in raita at 1,13 as left-twig
aino: blank yoke 7x31
aino: place tähti in yoke at 1,1 as right
aino: place raita in yoke at 1,9 as front
aino: place tähti in yoke at 1,25 as left
settle

split aino | eero | liisa
aino: set tähti 4,4 O
aino: set tähti 7,4 O
eero: override right 4,4 @
liisa: detach left as oma-tähti
crash liisa
heal
settle
restart liisa
settle

liisa: chart yoke
liisa: trace yoke 4,16
liisa: trace yoke 4,4
liisa: trace yoke 4,28
liisa: status
