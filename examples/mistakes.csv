palm,seed parent,pollen parent
Deli,,
AVROS,,
D1,Deli,AVROS
D2,Deli,AVORS
D3,D4,AVROS
D4,D3,D1
D5,D4,D2
D6,D1,self
d6,D1,self
