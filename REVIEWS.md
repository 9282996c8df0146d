# Reviews

## 2027-01-07: the whole game, as of "Say what's proved and tested about reminting"
**No bug found.**

What I tried, all through the built game:
- The ticket's six cases, and `remint` after paying, melting, proclaiming, building and recalling.
- 17,660 random reigns (150,000 years), against a second model that I wrote from NOTES.md and the code. They agreed on which orders were obeyed, the treasury, the bullion, every cell of every account's table, prices, anger and the score. 3,840 of the kings survived, and 13 of those finished the spire.
- Over 600,000 more reigns, steered toward huge counts of coins, to cause a crash or push an account past 80 columns. Neither happened.
- Odd text: capitals, tabs, CR LF, NUL, stray commas and points, amounts around 2^56 and 2^64, bad seeds, closed input, and the game piped into itself.
- A year of a million orders (5 s), and one line of 100 MB (27 s).

### For the owner to decide
None of these breaks a written rule, but each could cost a player something.
1. **Paying out one new penny makes a slip at the mint final.** After `mint 24` and `pay 1`, `remint 12` is refused. The king can't choose to pay in older coins, so one who learns from `pay` that his pennies won't cover the wages is usually too late. This is the open question in NOTES.md.
2. **A bare number names an issue.** After `melt all` and `mint 18`, `melt 1` melts all 1,733 pennies of y1, and not one penny. In year 1, `melt 0` melts all 900 old ones. An older issue can't be struck again, and neither `help` nor README.md says that the `y` may be left out.
3. **`quit` or the end of input loses the reign at once.** Nothing is saved and nothing is asked, so one stray Ctrl-D ends it. Only the seed and the same orders bring it back.
