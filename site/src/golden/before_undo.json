{"open":2,"moves":[[2,[{"set_frame":[0,2]},{"set_frame":[0,3]}]]],"series":"town","guild_moves":[]}
