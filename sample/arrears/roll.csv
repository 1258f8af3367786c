unit,building,share,owners
E1,East,20,Ada
E2,East,20,Ben
E3,East,10,Carla
W1,West,25,Dev
W2,West,15,Elin
W3,West,10,Farid
