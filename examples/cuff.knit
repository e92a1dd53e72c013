devices aino eero liisa
aino: motif star .x. xxx .x.
aino: blank cuff 3x11
aino: place star in cuff at 1,1 as right
aino: place star in cuff at 1,5 as middle
aino: place star in cuff at 1,9 as left
settle

# No device hears of another's edit until the next settle.
aino: set star 2,2 o
eero: override middle 2,6 v
liisa: detach left as my-star
settle

aino: chart cuff
