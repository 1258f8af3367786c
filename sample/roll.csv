unit,building,share,owners
E1,East,12.40,Ada Okafor; Ben Okafor
E2,East,11.15,Carla Reyes
E3,East,9.80,Dev Patel
E4,East,13.25,Elin Berg; Farid Haddad
E5,East,10.05,Grace Liu
W1,West,10.00,Hugo Martin
W2,West,12.30,Iris Novak
W3,West,11.60,Jon Weiss
W4,West,9.45,Kemi Adeyemi
