# Two people put the same two containers inside each other, while one of them is offline.
nodes ann bob
network loss 20% repeat 20% delay 5s
move ann vase into tray
move ann crate into room
settle

offline bob
move ann tray into crate
move bob crate into tray
crash bob
wait 3h
restart bob
settle
show bob
