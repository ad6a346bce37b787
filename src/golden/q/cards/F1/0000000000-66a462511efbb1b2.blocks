alli¯¹ÍY2vYVn p'Ë3šufëƒ5[SÍž’Ù¤Ê!ey, ™¯TOº%ŸAKhÏ·‘Á€*