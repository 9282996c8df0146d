# Notes

## Open questions about the spec
- The spec gives no ending. A reign here lasts 15 years, unless the roof falls in or the people rise first.
- It doesn't say where new silver comes from. There's no mine: the realm and its neighbours share a fixed stock, and "exports" are the part that lies abroad.
- It doesn't say how a recall is paid for. Here it's a recoinage: the owners get this year's pennies at the proclaimed value, and the crown keeps or makes up the difference in silver.

## Rules that must always hold
1. Not a grain of silver appears or vanishes. Coins, bullion and exports always add up to the same total.
2. A coin keeps the silver that it was struck with, whatever the crown proclaims.
3. At home, people pay with the coins that they believe are poorest. What's really in a coin has no say in it.
4. Nobody pays with coins that they don't have, or pays a whole coin more than they owe.
5. People's beliefs only ever move toward the truth, and prices follow what they believe.
6. The annual account adds up: every coin that went into a hoard or abroad is still there, or is shown coming back.
7. An order that's refused or mistyped changes nothing.
