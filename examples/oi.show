show Boas-vindas
limit 2s
color V verde   #009c3b
color A amarelo #ffdf00
color Z azul    #1b3fa0

scene Verde
  fill verde
  hold 3s

scene Oi
  fill amarelo
  text OI azul fit 2 0
  hold 5s
