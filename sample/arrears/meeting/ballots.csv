motion,unit,voter,choice
1,E1,Ada,yes
1,E2,Ben,yes
1,W1,Dev,no
1,W2,Elin,yes
1,W3,Farid,no
2,E1,Ada,yes
2,E2,Ben,yes
2,W1,Dev,yes
2,W2,Elin,yes
2,W3,Farid,no
