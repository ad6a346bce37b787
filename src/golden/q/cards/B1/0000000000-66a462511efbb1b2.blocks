n p'VJI+"@bY\øjvÊ7wayqšC²Áýçq`.g.zÞ_Û,Ã}