# A day on which Rent's score is halved until it has to be rounded.
add rep Annual Report
add ren Rent
alias rep Report
pick ren
type re

age
pick rep
hide rep
age
show rep
age
pick ren
