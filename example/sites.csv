id,address,zip
1,12 Main Street,62701
2,12  MAIN ST.,62701
3,5 Lost Road,75001
