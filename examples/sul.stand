stand "Setor Sul"
rows 7-1 seats 5 aisle 2 seats 5
