show "Final do Campeonato"
limit 3s

color V verde   #009c3b
color A amarelo #ffdf00
color Z azul    #1b3fa0
color B branco  #ffffff

scene Listras
  stripes diagonal 8 verde amarelo
  wipe outward by 20 every 1s
  hold 6s

scene Vamos
  fill azul
  text VAMOS branco scale 2
  text ★ amarelo scale 2 at 9 center
  text ★ amarelo scale 2 at 99 center
  wipe right by 40 every 1s
  hold 8s

scene Bandeira
  fill verde
  diamond 92 32 amarelo
  oval 24 20 azul
  art scale 2
    BBBBB.......
    .....BBBB...
    .........BBB
  end
  hold 8s
  wave right branco width 45 by 30 every 3s
  hold 4s

scene Campeão
  fill amarelo
  text "É CAMPEÃO!" verde scale 2 at center 14
  wipe up by 18 every 1s
  hold 10s
