// Rows go from the top, and seats from the left, as seen from the pitch.
stand "Setor Norte"

rows 36-25        seats 26  aisle 2  seats 64  aisle 2  seats 26
rows 24-13 gap 2  seats 24  aisle 2  seats 64  aisle 2  seats 24
rows 12-5  gap 4  seats 22  aisle 2  seats 64  aisle 2  seats 22
rows 4-1   gap 6  seats 20  aisle 2  seats 28  gap 8  seats 28  aisle 2  seats 20  // the tunnel

unusable rows 20-19 seats 57-58  // a television camera
unusable row 7 seats 3 41
