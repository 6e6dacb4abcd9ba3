add 1 Rent
pick 1
age
age
age
