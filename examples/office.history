# A week in an office's search box.
add rep Annual Report
add rec Receipts
add res Résumé Template
add rev Revenue Forecast
alias rep Report
alias rep Results 2026
pick rep
pick rep
pick rep
pick rev
age
pick rec
type re

# Hiding the best entry brings up the next one.
hide rep
rename rev Sales Forecast
type RÉ
