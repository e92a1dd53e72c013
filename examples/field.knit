# One line covers a body with stars, and then three members change it at once.
devices aino eero liisa
faults loss 30% repeat 10% delay 3 crash 5%

aino: motif star .x. xxx .x.
aino: blank body 6x11
aino: place star in body at 1,1 as field repeat 2x3 gap 0x1
settle

aino: set star 2,2 o
aino: remove field[2,2]
eero: detach field[1,3] as mine
liisa: override field 2,2 v
settle

eero: chart body
eero: trace body 2,10
eero: status
