motion,unit,voter,choice
1,E1,Ada Okafor,yes
1,E1,Ben Okafor,yes
1,E2,Carla Reyes,yes
1,E3,Carla Reyes,yes
1,E4,Elin Berg,yes
1,E5,Grace Liu,yes
1,W1,Hugo Martin,yes
1,W2,Iris Novak,no
1,W3,Jon Weiss,no
2,E1,Ada Okafor,yes
2,E2,Carla Reyes,yes
2,E3,Carla Reyes,yes
2,E4,Elin Berg,no
2,E5,Grace Liu,abstain
2,W1,Hugo Martin,abstain
2,W2,Iris Novak,no
2,W3,Jon Weiss,abstain
3,E1,Ada Okafor,yes
3,E2,Carla Reyes,yes
3,E4,Elin Berg,no
3,E5,Grace Liu,no
3,W1,Hugo Martin,yes
3,W2,Sam Ortiz,yes
3,W2,Iris Novak,no
4,E1,Ada Okafor,yes
4,E2,Carla Reyes,yes
4,E3,Carla Reyes,yes
4,E4,Elin Berg,no
4,E4,Farid Haddad,yes
4,E5,Grace Liu,yes
4,W1,Hugo Martin,yes
4,W2,Iris Novak,yes
4,W3,Jon Weiss,no
5,E1,Ada Okafor,yes
5,E2,Carla Reyes,yes
5,E3,Carla Reyes,yes
5,E4,Elin Berg,yes
5,E5,Grace Liu,no
5,W1,Hugo Martin,no
5,W2,Iris Novak,yes
5,W3,Jon Weiss,yes
6,E1,Ada Okafor,yes
6,E2,Carla Reyes,yes
6,E5,Grace Liu,yes
6,W1,Hugo Martin,yes
6,W4,Hugo Martin,yes
