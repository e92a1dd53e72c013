# Two members nest two motifs in each other. Each placement is fine alone, but not with the other.
devices aino eero
faults loss 30% delay 3 crash 5%

aino: motif aalto ~~~~ ~~~~
aino: motif marja oooo oooo
settle

split aino
aino: place marja in aalto at 2,3 as berries
eero: place aalto in marja at 1,2 as waves
eero: chart marja
heal
settle

# Both devices suspend the same placement.
aino: status
eero: status
eero: chart marja

# Once the loop is broken, it's shown again.
aino: detach berries as puolukka
settle
eero: status
eero: chart marja
