# Notes

## Rules that must always hold
1. Not a grain of silver appears or vanishes. Coins, bullion and exports always add up to the same total.
2. A coin keeps the silver that it was struck with, whatever the crown proclaims.
3. At home, people pay with the coins that they believe are poorest. What's really in a coin has no say in it.
4. Nobody pays with coins that they don't have, or hands over another once the debt is met.
5. People's beliefs only ever move toward the truth, and prices follow what they believe.
6. The annual account adds up: every coin that went into a hoard or abroad is still there, or is shown coming back. No later order changes it.
7. An order that's refused or mistyped changes nothing.
8. What an omen promises is what that year does.
9. Every standing course of the cathedral was paid for in full, no year lays more than three, and a finished part never falls.
10. A `mint` that's put right at once by `remint` leaves the same reign as the right `mint` alone would have.
11. A number alone never names an issue.
12. However a coin is proclaimed, history never counts it as better than an honest penny.

## Other rules that a player would notice

### Coins and payments
- There's no mine. The realm and its neighbours share a fixed stock of silver, and "exports" are the part that lies abroad.
- "Poorest" means the least believed silver for the proclaimed value, and a tie goes to the newer issue. The king and foreigners know the truth.
- A payment is rounded up to a whole coin, and the poorest goes first even where that wastes a small one. Anyone who owes 1d, and holds a poor halfpenny and a good twopence, hands over both.
- A new penny is taken to be like those already in the purse, to within 4 grains for merchants, 6 for soldiers and 8 for farmers. Merchants then learn fastest and farmers slowest, and only about coins that they were paid in trade that year, or still hold after trading.

### The year
- Every reign opens with a quiet year, raiders and gales. The seed only shuffles the other twelve years.
- After `next`, people trade at home, trade abroad, learn about their coins, pay taxes, make offerings, hoard and set prices, in that order.
- Merchants ship their best coins to foreigners who weigh them, and pass their worst at a border fair. Foreigners buy wool with the worst that they hold, and pay the crown a toll of 2,400 grains in bars.
- The farmers' and soldiers' taxes are fixed in pence, and only the merchants' rise with prices. Tax that can't be paid is forgiven, so the omen of plenty promises only that the farmers will owe more. Unpaid wages carry over.
- People bury some of the coins that they think better than those they're paid in. They dig them up when their purse runs short, or once they seem no better.
- Each year a price moves halfway to what the seller's takings are believed to be worth. It never falls below the coronation's.
- Anger comes from rising prices, going without, arrears, recalls and crying a coin down. At `next` it first fades by 15%, even what that year's orders caused, and what's left is rounded down. The year's own grievances are then added, and only after that can an estate depose the king.
- In a drought no leak opens and none breeds. In any other year the weather opens some, and every four open leaks breed another.
- The points for the coin, the roof and the peace are each rounded down, and each standing course earns one. The coin is judged by the treasury and the purses alone. A king who survives with the spire finished is Osric the Builder, whatever other name he has earned.

### Reminting and recalling
- A `remint` angers nobody, may be repeated, and keeps the issue's name and proclaimed value. People judge the new penny afresh and the account forgets the old, so an issue that's reminted to no coins has no line, while one that's only melted has a line of dots. It's refused for the first of these that applies: no dies were cut this year, they're already cut for that silver, one of this year's pennies has left the treasury, or there's too little silver even with them melted. A refused `mint` points to `remint` just when the same grains and amount would be obeyed there.
- A `recall` repays the owners at the proclaimed value, and is refused if the crown can't replace what would come in. People look hard at the new coin, and if they think it worse, they bury half of what's in their purses and keep their hoards. The answer says that all of the issue's hoarded coins "can't be found", if there are any, and speaks of fresh digging only if this recall buried some.

### The cathedral
- Each estate's price for one course is rounded down to a halfpenny, and then multiplied. An order pays the farmers for all its courses and then the merchants, and both payments are takings.
- A `build` is refused if it's for 0 courses, passes the year's three or the spire's 30, or can't pay both estates in full, which can happen with just the price in the treasury, since the farmers give no change. With no amount it lays as many as one order can, and is refused if that's none. Its answer says to build again just when it had no amount and another `build` would be obeyed.
- The cathedral starts with no courses. A neglected course falls even in a reign's last year, and nothing is refunded. The fall is told once, at `next`, and isn't part of the account.
- An offering begins in the year that its part is finished. The plate goes by each estate's anger when the king typed `next`, before it faded, and takes 2% of the purse's proclaimed value after taxes, rounded down to a halfpenny, with nothing dug up. Pilgrims bring all that's abroad if it's under 100d, and neither prices nor pirates change their sum.
- Offerings aren't taxes or takings, and anger nobody. The pilgrims' coins count under "Came home". Under the account, each offering that has begun is given as what reached the treasury, at that year's proclaimed values, with the average silver in a coin rounded down to a tenth of a grain.

### Typing and printing
- An issue's year is typed with no leading zero, as the account prints it. So `y03` is a mistake, as `y0` is.
- An amount may have commas only between its thousands, as in 1,200. So `pay 12,5` is a mistake.
- A sum in pence may end in `.0`, `.00`, `.5` or `.50`, and then in `d`. The pence may be left out only before `.5` or `.50`. Any other fraction is a mistake, even `1.500`. Grains, coins, leaks and courses are whole numbers.
- `quit` or the end of input ends the game at once, and nothing is saved.
