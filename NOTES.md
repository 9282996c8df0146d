# Notes

## Open questions about the spec
None.

## Rules that must always hold
1. Not a grain of silver appears or vanishes. Coins, bullion and exports always add up to the same total.
2. A coin keeps the silver that it was struck with, whatever the crown proclaims.
3. At home, people pay with the coins that they believe are poorest. What's really in a coin has no say in it.
4. Nobody pays with coins that they don't have, or hands over another once the debt is met.
5. People's beliefs only ever move toward the truth, and prices follow what they believe.
6. The annual account adds up: every coin that went into a hoard or abroad is still there, or is shown coming back. No later order changes it.
7. An order that's refused or mistyped changes nothing.
8. What an omen promises is what that year does.
9. Every standing course of the cathedral was paid for in full, no year lays more than three, and a finished part never falls.
10. A `mint` that's put right at once by `remint` leaves the same reign as the right `mint` alone would have.
11. A number alone never names an issue.
12. However a coin is proclaimed, history never counts it as better than an honest penny.

## Other rules that a player would notice
- A reign lasts 15 years, unless the roof falls in or the people rise first.
- There's no mine. The realm and its neighbours share a fixed stock of silver, and "exports" are the part that lies abroad.
- After `next`, people trade at home, trade abroad, learn about their coins, pay taxes, make offerings, hoard and set prices, in that order.
- A new penny is taken to be like those already in the purse, to within 4 grains for merchants, 6 for soldiers and 8 for farmers. Merchants then learn fastest and farmers slowest, and only about coins that they were paid in trade that year, or still hold after trading. So they learn nothing of a coin that they spent entirely in trade and weren't paid that year.
- "Poorest" means the least believed silver for the proclaimed value. A tie goes to the newer issue. The king and foreigners know the truth.
- Nobody gives change, so a payment is rounded up to a whole coin.
- The poorest coin goes first, even where that wastes a small one. Someone who owes 1d, and holds a poor halfpenny and a good twopence, hands over both. So does the king.
- People bury some of the coins that they think better than those they're paid in. They dig them up when their purse runs short, or once they seem no better.
- Merchants ship their best coins to foreigners who weigh them, and pass their worst at a border fair. Foreigners buy wool with the worst that they hold, and pay the crown a toll of 2,400 grains in bars.
- Each year a price moves halfway to what the seller's takings are believed to be worth. It never falls below the coronation's.
- The farmers' and soldiers' taxes are fixed in pence, and only the merchants' rise with prices. Tax that can't be paid is forgiven, so the omen of plenty promises only that the farmers will owe more. Unpaid wages carry over.
- Anger comes from rising prices, going without, arrears, recalls and crying a coin down. At `next` it first fades by 15%, even what that year's orders caused, and what's left is rounded down. The year's own grievances are then added, and an estate that's then at 100 or more deposes the king. The introduction and `help` both say so.
- In a drought no leak opens and none breeds. In any other year the weather opens some, and every four open leaks breed another. The roof falls in at 25.
- `remint` melts the treasury's pennies of this year's issue, cuts its dies for other silver and strikes again. The issue keeps its name and proclaimed value. It's free, angers nobody and may be repeated.
- `remint` is refused whole if no dies were cut this year, they're already cut for that silver, any of this year's pennies has left the treasury, or there's too little silver even with them melted. The first of those reasons is given.
- A reminted penny is a new coin. People judge it by what's then in their purses, and what they thought of the melted one is forgotten.
- The account forgets the pennies of dies that were recut. So an issue that's reminted to no coins has no line, while one that's only melted has a line of dots.
- The refusal of a `mint` with other silver points to `remint` just when a `remint` of the same grains and amount would be obeyed.
- A recall is a recoinage: the owners get this year's pennies at the proclaimed value, and the crown keeps or makes up the difference in silver.
- A recall makes people look hard at the new coin. If they think it worse, they bury half of what's in their purses and keep their hoards. It's refused whole if the crown can't replace what would come in.
- A recall's answer counts all of that issue's coins that then lie in hoards as those that "can't be found", whenever they were buried, and none that are abroad. It leaves the sentence out if there are none, and speaks of fresh digging only if this recall buried some.
- Every reign opens with a quiet year, raiders and gales. The seed only shuffles the other twelve years.
- The cathedral starts with no courses. The choir is finished at 5, the shrine at 15 and the spire at 30, which ends the work.
- A course costs 20d to the farmers and 40d to the merchants, each at that estate's prices. Each is rounded down to a halfpenny for one course, and then multiplied. An order pays the farmers for all its courses and then the merchants, and both payments are takings.
- `build` is refused whole if it's for 0 courses, passes the year's three or the spire's 30, or can't pay both estates in full. The farmers give no change, so a treasury that holds just the price may be too little. With no amount it lays as many as one order can, and is refused if that's none.
- When a `build` with no amount, or with `all`, is obeyed and another would be obeyed straight after it, the answer says to build again. No other answer says so.
- From the year that the choir is finished, each estate whose anger was under 30 when the king typed `next`, before it faded, gives the plate 2% of its purse's proclaimed value after taxes, rounded down to a halfpenny. They pay as they do at home, but dig nothing up.
- From the year that the shrine is finished, pilgrims pay 100d in the worst of the coins abroad, or all that's there if it's less. Neither prices nor pirates change that sum.
- Offerings aren't taxes or takings, and anger nobody. The pilgrims' coins count under "Came home". Under the account, each offering that has begun is given as what reached the treasury, at that year's proclaimed values, with the average silver in a coin rounded down to a tenth of a grain.
- If no course was laid all year, one falls as the year ends, even in a reign's last year. None falls in a drought or from a finished part, and nothing is refunded. The fall is told once, at `next`, and isn't part of the account.
- A king who survives is scored out of 100: 40 for the silver that history finds in the money in use, 15 for the roof and 15 for the peace, each rounded down, and one for each standing course. With the spire finished he's Osric the Builder, whatever other name he has earned.
- An issue's year is typed with no leading zero, as the account prints it. So `y03` is a mistake, as `y0` is.
- An amount may have commas only between its thousands, as in 1,200. So `pay 12,5` is a mistake.
- A sum in pence may end in `.0`, `.00`, `.5` or `.50`, and then in `d`. The pence may be left out only before `.5` or `.50`. Any other fraction is a mistake, even `1.500`. Grains, coins, leaks and courses are whole numbers.
- The game's answers fit in 80 columns.
- `quit` or the end of input ends the game at once. Nothing is saved or asked.
